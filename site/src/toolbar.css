/* The buttons close up where the title leaves them too little room. */
button.icon { flex: 0 1 auto; width: 2rem; min-width: 1.5rem; color: var(--dim); }
button.icon[aria-pressed="true"] { background: none; color: var(--soup); }
.help { width: 32rem; font-size: 0.92rem; }
.help h2 { outline: none; color: var(--gold); }

.help ul {
  display: grid;
  gap: 0.5rem;
  padding-left: 1.1rem;
  color: var(--dim);
}

.help b { color: var(--cream); }

@media (forced-colors: active) {
  button.icon[aria-pressed="true"] { background: Highlight; color: HighlightText; }
}
