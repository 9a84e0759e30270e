.parts { display: grid; grid-template-columns: repeat(auto-fit, minmax(14rem, 1fr)); gap: 1rem 1.5rem }
.part { height: 3rem; font: 1.6rem var(--font-phonetic) }
.keys { display: flex; flex-wrap: wrap; gap: 3px; margin-top: 0.5rem }

.keys button {
  width: 2rem;
  min-height: 2rem;
  padding: 0;
  border-color: transparent;
  background: var(--secondary);
  box-shadow: none;
  font: 1.15rem var(--font-phonetic);
}

.keys button:hover { background: var(--accent) }
