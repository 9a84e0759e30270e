input, textarea { width: 100%; min-width: 0; margin-block: 0.3rem; scroll-margin-block: 11rem }
input { font: 1.2rem var(--font-phonetic) }
textarea { min-height: 2.25rem; max-height: 9rem }
.problem, .elsewhere { margin-block: 0 0.4rem; font-size: 0.85rem; font-weight: 400 }
.worksheet :global(tr):has(.problem) { --row-background: color-mix(in srgb, var(--destructive) 8%, var(--background)) }
