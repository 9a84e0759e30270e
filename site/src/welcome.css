.welcome {
  display: grid;
  grid-template-columns: repeat(auto-fit, minmax(min(20rem, 100%), 1fr));
  align-items: center;
  gap: 2rem 3rem;
  padding-top: 1.5rem;
}

.welcome :global(.seal) { width: 3rem; height: 3rem }
h1 { font-size: clamp(2.4rem, 6vw, 3.75rem); line-height: 1.05 }
em { color: var(--primary-text) }
.lead { color: var(--muted-foreground); font-size: 1.1rem }
