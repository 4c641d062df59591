input { width: 6rem; text-align: end; font-variant-numeric: tabular-nums }
input.short { color: var(--destructive); font-weight: 700 }
input:invalid { outline: 2px solid var(--destructive) }

/* It has room for all that a count can make it say, so the arrows beside it stay under the pointer. */
.outcome { display: inline-block; min-width: 12em; min-height: 1.5rem; align-content: center; vertical-align: middle }
.outcome > :not(.badge) { color: var(--muted-foreground) }
