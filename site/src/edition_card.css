.edition {
  display: grid;
  grid-template-columns: repeat(auto-fit, minmax(min(19rem, 100%), 1fr));
  gap: 1.5rem 3rem;
  border-top: 3px solid var(--primary-text);
  overflow-wrap: anywhere;
}

.decision, .margin, .minority, .since { display: flex; flex-direction: column; gap: 0.75rem }
p, ul { margin: 0 }
.supporters { margin-top: -0.6rem; font-weight: 600 }
.signature { font-size: 0.85rem }
blockquote { margin: 0.4rem 0; padding-left: 1rem; border-left: 2px solid var(--border); color: var(--foreground); font: 1.15rem / 1.45 var(--font-heading) }

.other-count, .camp { display: flex; flex-wrap: wrap; gap: 0.4rem 1rem; padding-top: 0.75rem; border-top: 1px solid var(--border) }
.other-count { align-items: center }
.camp { align-items: baseline; break-inside: avoid }
.camp > :global(.syllable) { min-width: 8rem }
.camp ul { flex: 1 1 12rem }
ul { display: grid; gap: 0.4rem; padding: 0; list-style: none }
.evidence { display: block }

.since { padding: 0.85rem 1rem; border: 1px dashed var(--warning-mark); border-radius: var(--radius) }
.since h3 { color: var(--warning) }
