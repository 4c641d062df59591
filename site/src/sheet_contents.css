.halves, .bill, footer { margin: 0 }

.halves { display: grid; grid-template-columns: repeat(2, minmax(0, 1fr)); gap: 0.75rem 1.25rem; font-size: 0.85rem }
.halves :global(td) { white-space: normal }

dl { display: grid; grid-template-columns: auto 1fr; align-content: center; gap: 0.45rem 0.9rem; margin: 0 }
dt { margin: 0; color: var(--muted-foreground); font-weight: 400 }
dd { margin: 0 }

.heading { display: flex; flex-wrap: wrap; gap: 0.4rem 1.75rem }
.heading dt { font-size: 0.8rem }
.heading dd { font-weight: 600; overflow-wrap: anywhere }

.bill { padding: 0.6rem 0.9rem; border-radius: var(--radius); background: var(--muted); list-style: none }
.bill li { display: flex; justify-content: space-between; gap: 1rem; margin: 0; padding-block: 0.1rem }
.bill span { overflow-wrap: anywhere }
.bill small { margin-inline-start: 0.4rem; color: var(--muted-foreground); white-space: nowrap }
.bill b { font-weight: 400; font-variant-numeric: tabular-nums }
.bill .total, .bill .total b { font-size: 1.1rem; font-weight: 700 }

footer { display: flex; flex-wrap: wrap; align-items: center; gap: 0.5rem }
footer small { margin-inline-end: auto; color: var(--muted-foreground) }

@media screen and (max-width: 46rem) {
  .halves { grid-template-columns: minmax(0, 1fr) }
}

/* A drawing that's zoomed in on screen would lose its figures. The zoom is an inline style. */
@media print {
  .halves :global(:is(.zoomable-fit, .zoomable-picture)) { scale: none !important; translate: none !important; transition: none }
}
