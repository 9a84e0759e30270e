.hanzi {
  --rule: color-mix(in srgb, var(--primary-text) 16%, transparent);
  display: inline-grid;
  flex: none;
  place-items: center;
  width: 1.4em;
  height: 1.4em;
  border: 1px solid color-mix(in srgb, var(--primary-text) 45%, transparent);
  background:
    linear-gradient(var(--rule) 0 0) center / 1px 100% no-repeat,
    linear-gradient(var(--rule) 0 0) center / 100% 1px no-repeat,
    var(--card);
  color: var(--foreground);
  font: 400 1.9rem / 1 var(--font-han);
}

.large { font-size: clamp(3.5rem, 9vw, 5.25rem) }
