.recipe { display: grid; gap: 0.5rem; margin: 0; }

ol {
  display: flex;
  flex-wrap: wrap;
  gap: 0.35rem;
  margin: 0;
  padding: 0;
  list-style: decimal inside;
}

li {
  margin: 0;
  padding: 0.25rem 0.5rem;
  border-radius: 0.5rem;
  background: var(--muted);
  font-size: 0.85rem;
  font-weight: 700;
}

li::marker { color: var(--dim); font-size: 0.7rem; font-weight: 400; }
[aria-current] { box-shadow: inset 0 0 0 2px var(--gold); }
p { margin: 0; color: var(--dim); font-size: 0.85rem; }
.strayed, b { color: var(--gold); font-weight: inherit; }

@media (forced-colors: active) {
  [aria-current] { outline: 2px solid; outline-offset: -2px; }
  .strayed, b { font-weight: 700; }
}
