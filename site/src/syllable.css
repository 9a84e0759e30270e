.syllable { display: inline-flex; flex-wrap: wrap; gap: 2px; max-width: 100% }

.piece {
  display: inline-block;
  min-width: 1.5em;
  padding: 0.08em 0.38em;
  border-radius: 3px;
  font: 400 var(--piece-size, 1.2rem) / 1.35 var(--font-phonetic);
  text-align: center;
  overflow-wrap: anywhere;
}

.piece-initial { background: light-dark(#e2e8f7, #232c45); color: light-dark(#233a78, #bccbf5) }
.piece-final { background: light-dark(#dcefe5, #1b342a); color: light-dark(#17533a, #a9e0c5) }
.piece-tone { background: light-dark(#f7ebcb, #3a3016); color: light-dark(#664708, #efd493) }
.uncolored { background: none; color: inherit }

.outcome { display: inline-flex; flex-wrap: wrap; align-items: center; gap: 0.35rem 0.75rem }
.large { --piece-size: 2.3rem; flex-direction: column; align-items: start; gap: 0.6rem }
.support { padding-block: 0.2rem; color: var(--muted-foreground); font-size: 0.85rem; white-space: normal }
.unresolved { color: var(--muted-foreground); font: italic var(--piece-size) / 1.51 var(--font-heading) }

.unproposed {
  padding-inline: 0.5rem;
  border-radius: 2px;
  outline: 1.5px solid;
  outline-offset: -1.5px;
  color: var(--primary-text);
  font-weight: 600;
}
