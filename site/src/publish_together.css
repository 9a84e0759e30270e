.together { width: 56rem; max-width: calc(100vw - 1.5rem) }

/* The buttons and any refusal stay in view while the list scrolls. */
@media screen { .offers { max-height: 52dvh; overflow-y: auto } }

.offer {
  --gap: 0.75rem;
  display: grid;
  grid-template-columns: repeat(auto-fit, minmax(min(18rem, 100%), 1fr));
  align-items: start;
  gap: 1rem 2rem;
  padding: 1rem 0.25rem;
  border-top: 1px solid var(--border);
  overflow-wrap: anywhere;
}

label, footer { align-items: center }
