.job-sheet { --sheet-width: 52rem }
.job-sheet[open] { display: grid; grid-template-columns: minmax(0, 1fr); gap: 0.75rem; width: min(var(--sheet-width), 100vw - 1rem); max-width: none; padding-block: 1rem }
.job-sheet > * { margin: 0 }
header { display: flex; align-items: center; justify-content: space-between }

@media screen and (max-width: 46rem) {
  .job-sheet[open] { padding-inline: 1rem }
}

@media print {
  .job-sheet[open] { width: 100% }
  .job-sheet :global(button) { display: none }
  :global(:is(.masthead, main):has(~ .job-sheet)) { display: none }
}

/* Where messages go. They have a place of their own, which the sheet never enters. It's kept even
   while there are none, so that the buttons don't move as they come and go.

   The sheet is centered, so each width below is --sheet-width and a margin on either side. A media
   query can't read a variable, so they have to be changed with it. */

/* A margin of 13rem has room for a message beside the sheet. */
@media screen and (width >= calc(52rem + 2 * 13rem)) {
  .job-sheet { --beside: calc((100% - var(--sheet-width)) / 2 - 1.5rem) }
  .job-sheet > :global(.toasts) { max-width: var(--beside); overflow-y: auto }
  .job-sheet > :global(.toasts .toast:has(button:not(.toast-dismiss))) { flex-wrap: wrap; justify-content: space-between }
  .job-sheet > :global(.toasts .toast > span) { flex-basis: 10rem }
  .job-sheet > :global(#notices) { max-width: var(--beside); margin-inline-start: 0 }
  .job-sheet > :global(#notices > p) { flex-wrap: wrap }
}

/* Otherwise they're in a strip below it. */
@media screen and (width < calc(52rem + 2 * 13rem)) {
  .job-sheet[open] { --below: min(8.5rem, 25dvh); bottom: calc(var(--below) + 1rem); max-height: calc(100dvh - var(--below) - 1.5rem) }

  /* The list of toasts has a max-height in its style attribute, which only !important overrides. */
  .job-sheet > :global(:is(.toasts, #notices)) { max-height: var(--share, var(--below)) !important; overflow-y: auto }

  /* A notice would lie over the toasts, so then each gets half. */
  .job-sheet:has(> :global(#notices)):has(> :global(.toasts .toast)) { --share: calc(var(--below) / 2) }
  .job-sheet > :global(.toasts) { margin-bottom: var(--share, 0) }
}

/* Once a sheet has closed, messages can stack up to where its Fit this set was, so Undo is never in
   line with that. A margin of over 9rem has room for Undo at the end of its message, beyond the
   sheet's edge. With less, Undo starts its message. */
@media (width <= calc(52rem + 2 * 9rem)) {
  :global(.toast > button:not(.toast-dismiss)) { order: -1 }
}
