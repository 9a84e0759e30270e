.counted { margin-block: 0.4rem }
.counted :global(.outcome) { flex-direction: column; align-items: start; gap: 0.2rem }
div :global(.alert) { margin-block: 0.4rem; padding: 0.4rem 0.6rem; font-size: 0.8rem }
