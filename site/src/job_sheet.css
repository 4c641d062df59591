.job-sheet[open] { display: grid; grid-template-columns: minmax(0, 1fr); gap: 0.75rem; width: min(52rem, 100vw - 1rem); max-width: none; padding-block: 1rem }
.job-sheet > * { margin: 0 }
header { display: flex; align-items: center; justify-content: space-between }

.halves { display: grid; grid-template-columns: repeat(2, minmax(0, 1fr)); gap: 0.75rem 1.25rem; font-size: 0.85rem }
.halves :global(td) { white-space: normal }

dl { display: grid; grid-template-columns: auto 1fr; align-content: center; gap: 0.45rem 0.9rem; margin: 0 }
dt { margin: 0; color: var(--muted-foreground); font-weight: 400 }
dd { margin: 0 }

.heading { display: flex; flex-wrap: wrap; gap: 0.4rem 1.75rem }
.heading dt { font-size: 0.8rem }
.heading dd { font-weight: 600; overflow-wrap: anywhere }

.bill { padding: 0.6rem 0.9rem; border-radius: var(--radius); background: var(--muted); list-style: none }
.bill li { display: flex; justify-content: space-between; gap: 1rem; margin: 0; padding-block: 0.1rem }
.bill span { overflow-wrap: anywhere }
.bill small { margin-inline-start: 0.4rem; color: var(--muted-foreground); white-space: nowrap }
.bill b { font-weight: 400; font-variant-numeric: tabular-nums }
.bill .total, .bill .total b { font-size: 1.1rem; font-weight: 700 }

footer, .controls { display: flex; flex-wrap: wrap; align-items: center; gap: 0.5rem }
footer small { margin-inline-end: auto; color: var(--muted-foreground) }

.controls { flex-basis: 100%; justify-content: end; min-width: 0 }
.controls.for-job > :first-child { margin-inline-end: auto }
.controls p { flex-basis: 100%; margin: 0 }
.controls label { display: flex; flex: 1 1 16rem; align-items: center; gap: 0.5rem; margin: 0 }
.controls input { flex: 1; min-width: 0; max-width: 20rem }

/* Messages have a place of their own, which the sheet never enters. It's kept even while there are
   none, so that the buttons don't move as they come and go. It's beside the sheet if there's room. */
@media screen and (width >= 78rem) {
  .job-sheet { --beside: calc((100% - 52rem) / 2 - 1.5rem) }
  .job-sheet > :global(.toasts) { max-width: var(--beside); overflow-y: auto }
  .job-sheet > :global(.toasts .toast:has(button:not(.toast-dismiss))) { flex-wrap: wrap; justify-content: space-between }
  .job-sheet > :global(.toasts .toast > span) { flex-basis: 10rem }
  .job-sheet > :global(#notices) { max-width: var(--beside); margin-inline-start: 0 }
  .job-sheet > :global(#notices > p) { flex-wrap: wrap }
}

@media screen and (width < 78rem) {
  .job-sheet[open] { --below: min(8.5rem, 25dvh); bottom: calc(var(--below) + 1rem); max-height: calc(100dvh - var(--below) - 1.5rem) }
  .job-sheet > :global(:is(.toasts, #notices)) { max-height: var(--share, var(--below)) !important; overflow-y: auto }

  /* A notice would lie over the toasts, so then each gets half. */
  .job-sheet:has(> :global(#notices)):has(> :global(.toasts .toast)) { --share: calc(var(--below) / 2) }
  .job-sheet > :global(.toasts) { margin-bottom: var(--share, 0) }
}

@media screen and (max-width: 46rem) {
  .job-sheet[open] { padding-inline: 1rem }
  .halves { grid-template-columns: minmax(0, 1fr) }
}

@media print {
  .job-sheet[open] { width: 100% }
  .job-sheet :global(button), .controls { display: none }

  /* A drawing that's zoomed in on screen would lose its figures. */
  .job-sheet :global(:is(.zoomable-fit, .zoomable-picture)) { scale: none !important; translate: none !important; transition: none }
}
