input { width: 6rem; text-align: end; font-variant-numeric: tabular-nums }
input.short { color: var(--destructive); font-weight: 700 }
input:invalid { outline: 2px solid var(--destructive) }

.outcome:not(.badge) { color: var(--muted-foreground) }
