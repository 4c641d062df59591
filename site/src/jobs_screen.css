input { max-width: 20rem }

.plate, .part { white-space: normal; overflow-wrap: anywhere }

/* On a tablet the cells are packed, so that the set has room beside Hold again. */
@media (48rem < width < 62rem) {
  .jobs :global(td), .jobs :global(th) { padding-inline: 0.5rem }
}
