.limits { grid-template-columns: auto repeat(6, minmax(0, 1fr)); align-items: center; gap: 0.75rem; padding-block: 0.7rem }
.limits header { display: grid; justify-items: start; margin-inline-end: 0.75rem; font-size: 0.8rem }
.limits h2 { font-size: 1rem }
.limits label { gap: 0.2rem; font-size: 0.8rem }
.limits :global(input) { min-width: 0; font-weight: 600; font-variant-numeric: tabular-nums }
.input > :global(.number-field) { flex: 1; margin: 0 }
.input :global(.number-field input) { width: 100%; min-height: calc(var(--control-height) - 8px); padding-inline-start: 0; border: 0; background: none; box-shadow: none }
.input:has(:global(input:focus-visible)) { border-color: var(--ring); box-shadow: 0 0 0 1px var(--ring) }
.limits small { grid-column: 2 / -1; margin-top: -0.35rem; font-size: 0.8rem }
.input:has(:invalid) { outline: 2px solid var(--destructive) }

@media (max-width: 70rem) {
  .limits { grid-template-columns: repeat(6, minmax(0, 1fr)) }
  .limits header { grid-column: 1 / -1; display: flex; justify-content: space-between; margin: 0 }
  .limits small { grid-column: 1 / -1 }
}

@media (max-width: 60rem) {
  .limits { grid-template-columns: repeat(3, minmax(0, 1fr)) }
}

@media (max-width: 34rem) {
  .limits { grid-template-columns: repeat(2, minmax(0, 1fr)) }
}
