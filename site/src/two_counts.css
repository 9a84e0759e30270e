.two-counts { display: flex; flex-wrap: wrap; gap: 1rem }
.count { display: flex; flex-direction: column; gap: 0.75rem; min-width: 0; break-inside: avoid }
.by-whole { flex: 1 1 18rem }
.by-parts { flex: 2 1 26rem }
.votes { padding-top: 1rem; border-top: 1px solid var(--border) }
.slots { display: grid; grid-template-columns: repeat(auto-fit, minmax(7.5rem, 1fr)); gap: 1rem 2rem }
h4 { margin-bottom: 0.5rem }

ul {
  display: grid;
  grid-template-columns: auto minmax(1.5rem, 1fr) auto;
  gap: 0.4rem 0.6rem;
  padding-inline: 0;
}

li { display: grid; grid-column: 1 / -1; grid-template-columns: subgrid; align-items: center }
.track { height: 0.45rem; border-radius: 1rem; background: var(--secondary); print-color-adjust: exact }
.share { display: block; height: 100%; border-radius: inherit; background: var(--input) }
.won .share { background: var(--foreground) }
.won .number { font-weight: 700 }
