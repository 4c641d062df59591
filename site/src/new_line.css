form { display: grid; grid-template-columns: repeat(2, minmax(0, 1fr)); align-items: start; gap: 0.75rem 1rem }
.whole { grid-column: 1 / -1 }
h2 { margin-bottom: 0.75rem }
