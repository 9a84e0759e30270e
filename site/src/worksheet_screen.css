/* Save and the symbol keys stay in view, above a phone's bar of links. The top bar is 3.25rem. */
.saving {
  position: sticky;
  z-index: 2;
  bottom: max(0px, var(--look-bars) - 3.25rem);
  justify-content: start;
  align-items: center;
  padding-block: 0.6rem;
  border-top: 1px solid var(--border);
  background: var(--background);
}

.saving :global(.keys) { flex: 1 0 100%; flex-wrap: nowrap; max-width: 100%; margin: 0; overflow-x: auto }
.saving :global(.keys button) { flex: none }
form { max-width: none }
.masthead hgroup { flex-basis: 20rem }
