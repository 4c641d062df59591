.job-sheet[open] { display: grid; grid-template-columns: minmax(0, 1fr); gap: 0.75rem; width: min(52rem, 100vw - 1rem); max-width: none; padding-block: 1rem }
.job-sheet > * { margin: 0 }
header { display: flex; align-items: center; justify-content: space-between }

/* Messages have a place of their own, which the sheet never enters. It's kept even while there are
   none, so that the buttons don't move as they come and go. It's beside the sheet if there's room. */
@media screen and (width >= 78rem) {
  .job-sheet { --beside: calc((100% - 52rem) / 2 - 1.5rem) }
  .job-sheet > :global(.toasts) { max-width: var(--beside); overflow-y: auto }
  .job-sheet > :global(.toasts .toast:has(button:not(.toast-dismiss))) { flex-wrap: wrap; justify-content: space-between }
  .job-sheet > :global(.toasts .toast > span) { flex-basis: 10rem }
  .job-sheet > :global(#notices) { max-width: var(--beside); margin-inline-start: 0 }
  .job-sheet > :global(#notices > p) { flex-wrap: wrap }
}

@media screen and (width < 78rem) {
  .job-sheet[open] { --below: min(8.5rem, 25dvh); bottom: calc(var(--below) + 1rem); max-height: calc(100dvh - var(--below) - 1.5rem) }
  .job-sheet > :global(:is(.toasts, #notices)) { max-height: var(--share, var(--below)) !important; overflow-y: auto }

  /* A notice would lie over the toasts, so then each gets half. */
  .job-sheet:has(> :global(#notices)):has(> :global(.toasts .toast)) { --share: calc(var(--below) / 2) }
  .job-sheet > :global(.toasts) { margin-bottom: var(--share, 0) }
}

@media screen and (max-width: 46rem) {
  .job-sheet[open] { padding-inline: 1rem }
}

@media print {
  .job-sheet[open] { width: 100% }
  .job-sheet :global(button) { display: none }
}
