.publish { width: 52rem; max-width: calc(100vw - 1.5rem) }
.choices { display: grid; grid-template-columns: repeat(auto-fit, minmax(min(17rem, 100%), 1fr)); gap: 0.75rem }
.choice { --gap: 0.5rem; --piece-size: 1.6rem; width: auto; padding: 1rem; border: 1px solid var(--input); border-radius: var(--radius); cursor: pointer }
.choice :global(.outcome) { flex-direction: column; align-items: start }
.choice:has(:checked) { border-color: var(--foreground); box-shadow: 0 0 0 1px var(--foreground) }

/* The buttons stay in view while a long minority note scrolls. */
.publish { padding-bottom: 0; scroll-padding-bottom: 5rem }
footer { position: sticky; bottom: 0; padding-block: 1rem; border-top: 1px solid var(--border); background: var(--popover) }
