.offers :global(tr:has(.finalist)) { --row-background: color-mix(in srgb, var(--brass) 14%, var(--card)) }

.actions { display: inline-flex; gap: 0.25rem }
.actions :global(button) { margin: 0 }

/* On a tablet the cells are packed and may wrap, so that no column is cut off. */
@media (40rem < width < 68rem) {
  .offers :global(td), .offers :global(th) { padding-inline: 0.2rem; font-size: 0.8rem; white-space: normal }
  .offers :global(th button) { height: auto; white-space: normal }
  .part b { white-space: nowrap }
}
