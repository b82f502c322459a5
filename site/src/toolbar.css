/* The buttons close up where the title leaves them too little room. */
button.icon { flex: 0 1 auto; width: 2rem; min-width: 1.5rem; color: var(--dim); }
button.icon[aria-pressed="true"] { background: none; color: var(--soup); }

@media (forced-colors: active) {
  button.icon[aria-pressed="true"] { background: Highlight; color: HighlightText; }
}
