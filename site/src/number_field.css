.number-field { position: relative; display: inline-flex; min-width: 0; vertical-align: middle }
.arrows { display: none }

/* A finger would hit an arrow on its way into the field. */
@media screen and (pointer: fine), screen and (pointer: none) {
  .number-field input { padding-inline-end: 1.6rem }
  .arrows { position: absolute; inset: 2px; inset-inline-start: auto; display: grid; grid-template-rows: repeat(2, minmax(0, 1fr)) }
  .arrows button { width: 1.4rem; min-height: 0; padding: 0; border-radius: 4px; color: var(--muted-foreground); font-size: 0.7rem }
}
