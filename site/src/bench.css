.bench > header { display: flex; flex-wrap: wrap; align-items: center; gap: 0.4rem 1.25rem; margin-top: 0.25rem }
.segmented { margin-inline-start: auto }

.legend { display: flex; flex-wrap: wrap; gap: 0.2rem 1.25rem; margin: 0; color: var(--muted-foreground); font-size: 0.8rem }
.legend span::before { content: ""; display: inline-block; width: 1.4rem; margin-inline-end: 0.4rem; vertical-align: middle }
.legend .original::before { border-top: 2px dashed #1a9fd4 }
.legend .plumb::before { border-top: 2px dotted }

.cards { display: grid; grid-template-columns: repeat(4, minmax(0, 1fr)); gap: 0.75rem }

article {
  display: flex;
  flex-direction: column;
  overflow: hidden;
  border: 1px solid var(--border);
  border-radius: var(--radius);
  background: var(--card);
}

article > header {
  display: flex;
  align-items: center;
  justify-content: space-between;
  height: 2.25rem;
  padding-inline: 0.8rem 0.3rem;
  background: #0b1a30;
}

h3 { margin: 0; color: var(--brass); font-size: 0.85rem }
.arrival h3 { color: var(--fails) }

.details { display: flex; flex: 1; flex-direction: column; gap: 0.6rem; padding: 0.75rem 0.8rem }
.parts { display: grid; grid-template-columns: 1fr 1fr; gap: 0.5rem; overflow-wrap: anywhere }

dl { display: flex; justify-content: space-between; gap: 0.5rem; margin: 0; line-height: 1.3 }
dt { color: var(--muted-foreground); font-size: 0.75rem; font-weight: 400 }
dd { margin: 0; font-size: 0.875rem; font-variant-numeric: tabular-nums }

footer { display: flex; align-items: center; justify-content: space-between; margin-top: auto; padding-top: 0.6rem; border-top: 1px solid var(--border) }
.price { display: grid; margin: 0; line-height: 1.15 }
.price b { font-size: 1.3rem }
.price small { color: var(--muted-foreground) }

.verdict { display: flex; flex: 1; align-items: center; gap: 0.8rem; margin: 0; font-size: 0.9rem }

.stamp {
  display: grid;
  flex: none;
  place-items: center;
  width: 3.6rem;
  aspect-ratio: 1;
  border: 4px double;
  border-radius: 50%;
  color: var(--destructive);
  font-weight: 800;
  rotate: -12deg;
}

@media (max-width: 66rem) {
  .cards { grid-template-columns: repeat(2, minmax(0, 1fr)) }
}

@media (max-width: 36rem) {
  .cards { grid-template-columns: minmax(0, 1fr) }
  .legend { order: 1 }
}
