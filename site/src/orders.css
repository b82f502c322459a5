.orders {
  display: grid;
  grid-template-columns: repeat(3, auto);
  gap: 0.35rem;
  margin: 0;
  padding: 0;
  list-style: none;
}

li {
  display: flex;
  flex-wrap: wrap;
  align-items: center;
  gap: 0 0.25rem;
  margin: 0;
  padding: 0.25rem 0.35rem;
  border-radius: 0.5rem;
  background: var(--muted);
  font-size: 0.8rem;
}

b { margin-left: auto; font-variant-numeric: tabular-nums; }
.full b { color: var(--soup); }

.swatch {
  display: grid;
  flex: none;
  place-items: center;
  width: 0.85rem;
  height: 0.85rem;
  border-radius: 50%;
  color: var(--well);
}

.swatch :global(svg) { width: 0.7rem; height: 0.7rem; stroke-width: 4; }

@media (forced-colors: active) {
  li { outline: 1px solid; outline-offset: -1px; }
  .swatch { forced-color-adjust: none; outline: 1px solid CanvasText; }
}
