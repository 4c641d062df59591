input { max-width: 20rem }

.plate, .part { white-space: normal; overflow-wrap: anywhere }

/* A card keeps its height, whichever button it has. */
.jobs :global(.table-actions) { min-height: 1.75rem }

/* On a tablet the cells are packed, so that the set has room beside Hold again. */
@media (48rem < width < 62rem) {
  .jobs :global(td), .jobs :global(th) { padding-inline: 0.5rem }
}
