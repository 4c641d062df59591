@import "stet/look";

@palette { color: #24508f; gray: cool }

:root {
  --radius: 8px;
  --background: var(--card);
  --page-width: 84rem;
  --gutter: clamp(0.75rem, 2vw, 1.5rem);

  /* On screen, the masthead and the drawings are a blueprint in both light and dark. */
  --blueprint: #10233f;
  --chalk: #e6eefb;
  --brass: #ffc24b;
  --ghost: #5fd0ff;
  --fails: #ff8478;
}

/* The body ends with its contents, but the root's background fills the window. */
@media screen {
  html, body { background: light-dark(#f3f5f9, #0a0f18) }
}

.masthead { background: var(--blueprint); color: var(--chalk) }

.masthead > div, main {
  box-sizing: border-box;
  max-width: var(--page-width);
  margin-inline: auto;
  padding-inline: var(--gutter);
}

.masthead > div { display: flex; flex-wrap: wrap; align-items: center; gap: 0 0.7rem; min-height: 3.25rem }
.masthead h1 { margin: 0; padding-block: 0.7rem; color: inherit; font-size: 1.15rem }
.masthead p { margin: 0 0.5rem; color: #9db4d6; font-size: 0.85rem }
.masthead > div > svg { width: 1.9rem; fill: none; stroke: var(--chalk); stroke-width: 2 }
.masthead > div > svg circle { stroke: var(--brass); stroke-width: 4 }
.masthead [role="tablist"] { align-self: stretch; margin: 0; margin-inline-start: auto; border: 0; background: none; box-shadow: none }
.masthead [role="tab"] { height: auto; min-height: 2.5rem }
.masthead [role="tab"][aria-selected="true"] { color: var(--brass) }

@media (max-width: 62rem) {
  .masthead p { display: none }
}

@media (max-width: 36rem) {
  .masthead [role="tablist"] { flex-basis: 100% }
}

main { padding-block: 1rem 3rem }
.screen { margin: 0; padding: 0 }
.screen, main section { display: grid; grid-template-columns: minmax(0, 1fr); gap: 0.75rem }
h2 { margin: 0; font-size: 1.15rem }
hgroup p { margin: 0.1rem 0 0; color: var(--muted-foreground); font-size: 0.875rem }

.panel {
  padding: 1rem;
  border: 1px solid var(--border);
  border-radius: var(--radius);
  background: var(--card);
}

/* A part's size, with its brand underneath. */
.part { display: inline-grid; line-height: 1.3 }
.part b { font-weight: 600; font-variant-numeric: tabular-nums }
.part small { color: var(--muted-foreground); font-weight: 400 }

.pin[aria-pressed="true"] { background: var(--brass); color: var(--blueprint) }

@media not print {
  .on-paper { display: none }
}

@media print {
  .on-screen { display: none }
}
