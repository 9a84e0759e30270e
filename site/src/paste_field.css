textarea { min-height: 8rem; max-height: 35vh; white-space: pre }
.paste :global(.field-error) { display: block; margin-bottom: 0.5rem; white-space: pre-line }
