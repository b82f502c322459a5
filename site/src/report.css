h2 {
  margin: 0;
  outline: none;
  color: var(--gold);
  font-size: 1.4rem;
  line-height: 1.2;
}

h3 {
  margin: 0 0 0.45rem;
  font-family: inherit;
  font-size: 0.9rem;
  letter-spacing: 0;
}

ul {
  display: flex;
  flex-wrap: wrap;
  gap: 0.1rem 0.75rem;
  margin: 0;
  padding: 0;
  list-style: none;
}

li { margin: 0; }

.earned { display: grid; grid-template-columns: repeat(3, 1fr); gap: 0.4rem; }

.earned li {
  position: relative;
  display: grid;
  justify-items: center;
  align-content: start;
  gap: 0.15rem;
  color: var(--dim);
  font-size: 0.78rem;
  line-height: 1.2;
  text-align: center;
}

.earned :global(svg) { width: 2rem; height: 2rem; color: #5d4f85; }
.earned .lit { color: var(--cream); }
.lit :global(svg) { color: var(--gold); fill: var(--gold); animation: land 450ms backwards; }
.lit:nth-child(2) :global(svg) { animation-delay: 200ms; }
.lit:nth-child(3) :global(svg) { animation-delay: 400ms; }

@keyframes land {
  from { opacity: 0; scale: 2.2; rotate: -40deg; }
}

@media (prefers-reduced-motion: reduce) {
  .lit :global(svg) { animation: none; }
}

.onward { display: flex; gap: 0.5rem; }
.onward button { flex: 1; height: 2.6rem; }

.totals { padding: 0.7rem 0.8rem; border-radius: 0.9rem; background: var(--well); }

.ladlefuls {
  display: flex;
  flex-wrap: wrap;
  gap: 3px;
  margin-bottom: 0.5rem;
}

i {
  display: block;
  flex: none;
  width: 0.6rem;
  height: 0.6rem;
  border-radius: 50%;
}

.ladlefuls i { width: 0.75rem; height: 0.75rem; }

.amount {
  display: flex;
  align-items: center;
  gap: 0.25rem;
  font-size: 0.8rem;
  white-space: nowrap;
}

.pours { flex: none; }
.pours :global(:is(th, td)) { padding: 0.3rem 0.5rem; }
.trace[aria-pressed="true"] { background: var(--soup); color: var(--well); }
.hint { margin: 0 0 -0.8rem; color: var(--dim); font-size: 0.8rem; }

@media (forced-colors: active) {
  i { forced-color-adjust: none; outline: 1px solid CanvasText; }
  .earned :global(svg) { color: CanvasText; }
  .lit :global(svg) { fill: CanvasText; }
  .onward .primary { border-width: 3px; }
  .trace[aria-pressed="true"] { background: Highlight; color: HighlightText; }
}
