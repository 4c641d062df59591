.cars { display: grid; grid-template-columns: repeat(6, 1fr); gap: 0.5rem }

.car {
  --ground: var(--card);
  display: flex;
  align-items: center;
  gap: 0.6rem;
  padding: 0.55rem 0.7rem;
  border: 1px solid var(--border);
  border-radius: var(--radius);
  background: var(--ground);
  text-align: start;
  white-space: nowrap;
}

.car:hover { border-color: var(--primary) }
.car[aria-pressed="true"] { --ground: var(--primary); border-color: var(--primary); color: var(--primary-foreground) }
.car span { display: grid; line-height: 1.3 }
.car small { font-size: 0.72rem; color: inherit; opacity: 0.8 }
.car svg { flex: none; width: 3.6rem; height: auto; overflow: visible }

.body { fill: currentColor; opacity: 0.75 }
.windows { fill: var(--ground) }
.tire { fill: currentColor; stroke: var(--ground); stroke-width: 2 }

@media (max-width: 78rem) {
  .car { flex-direction: column; gap: 0.25rem; padding-inline: 0.25rem; text-align: center }
}

@media (max-width: 46rem) {
  .cars { grid-template-columns: repeat(3, 1fr) }
}
