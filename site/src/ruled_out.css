ul { display: grid; gap: 0.7rem 2rem; margin: 0; padding: 0; list-style: none; font-size: 0.875rem }
li { display: grid; grid-template-columns: 1fr auto; gap: 0.2rem 1.5rem; margin: 0 }

.ruled-out ul { grid-template-columns: repeat(auto-fill, minmax(15rem, 1fr)) }
.ruled-out li { gap: 0.2rem 0; background: linear-gradient(var(--muted), var(--muted)) bottom / 100% 6px no-repeat }
.bar { grid-column: 1 / -1; min-width: 3px; height: 6px; background: var(--primary) }

.nothing-fits {
  display: grid;
  grid-column: 2 / -1;
  place-content: center;
  gap: 0.75rem;
  padding: 1.5rem;
  border: 2px dashed var(--border);
  border-radius: var(--radius);
}

.nothing-fits h3, .nothing-fits p { margin: 0 }
.nothing-fits h3 { font-size: 1.15rem }
.nothing-fits p { color: var(--muted-foreground) }

@media (max-width: 36rem) {
  .nothing-fits { grid-column: auto }
}
