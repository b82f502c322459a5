.gauge {
  --dot: clamp(5px, (100vh - 36rem) / 20, 15px);
  margin: 0;
  padding: 0.6rem 0.6rem 0.5rem;
  border-radius: 0.9rem;
  background: var(--well);
  position: relative;
}

figcaption {
  display: flex;
  align-items: center;
  gap: 0.7rem;
  margin: 0 0.2rem 0.3rem;
  color: var(--dim);
  font-size: 0.75rem;
}

figcaption b { margin-right: auto; font-weight: 600; }

figcaption span {
  display: flex;
  align-items: center;
  gap: 0.25rem;
  --dot: 8px;
}

ol {
  display: flex;
  gap: 2px;
  margin: 0;
  padding: 0;
  list-style: none;
}

li {
  flex: 1 1 0;
  min-width: 0;
  margin: 0;
  border-radius: 0.4rem;
}

.dots {
  display: flex;
  flex-direction: column-reverse;
  align-items: center;
  gap: 1px;
  height: calc(16 * (var(--dot) + 1px) + 1.1rem);
  padding-bottom: 3px;
}

.dots :global(svg) {
  flex: none;
  width: 0.85rem;
  height: 0.85rem;
  margin-bottom: 1px;
  color: var(--alarm);
}

.dot {
  display: block;
  flex: none;
  box-sizing: border-box;
  width: calc(var(--dot) * 1.6);
  height: var(--dot);
  border-radius: 1rem;
  background: currentColor;
}

.dots .dot { max-width: 78%; }
.drained { border: 1.5px solid; background: none; }
.spilled { border-radius: 0; }

.size {
  display: block;
  border-radius: 0.35rem;
  background: var(--muted);
  font-size: 0.75rem;
  font-weight: 700;
  line-height: 1.4rem;
  text-align: center;
}

.rattles .size { box-shadow: inset 0 -3px 0 #ffab3d; }
.unsafe { background: rgb(var(--library-rgb) / 0.14); }
.unsafe .size { color: #ff9c9c; }
.passed .dots { opacity: 0.3; }
.passed .size { background: #3f6b1d; color: var(--cream); }
[aria-current] { background: rgb(var(--soup-rgb) / 0.18); outline: 2px solid var(--soup); }
[aria-current] .size { background: var(--soup); color: var(--well); }
.unsafe[aria-current] { background: rgb(var(--library-rgb) / 0.3); outline-color: var(--alarm); }
.unsafe[aria-current] .size { background: var(--alarm); }

/* A recipe's mark goes around its size and under it, which leaves all of a warning in view. */
.marked { position: relative; }
.marked .size { outline: 2px solid var(--gold); outline-offset: -1px; }

.tag {
  position: absolute;
  top: calc(100% - 2px);
  left: 50%;
  translate: -50%;
  padding: 0 2px;
  border-radius: 0.25rem;
  background: var(--gold);
  color: var(--well);
  font-size: 0.6rem;
  font-weight: 700;
  line-height: 0.65rem;
}

.waiting .size { outline: 2px dotted var(--dim); }
.waiting .tag { background: var(--edge); color: var(--cream); }

@media (orientation: portrait), (max-height: 32rem) {
  .gauge { --dot: 4px; padding: 0.4rem; }
  .dot { width: 11px; }

  figcaption {
    position: absolute;
    flex-wrap: wrap;
    gap: 0 0.6rem;
    width: 13rem;
    font-size: 0.7rem;
  }

  figcaption b { width: 100%; }
  .drained { border-width: 1px; }
}

/* The gauge is a picture, like the tower, so it keeps its colors and their dark ground. */
@media (forced-colors: active) {
  .gauge { forced-color-adjust: none; box-shadow: inset 0 0 0 1px CanvasText; color: var(--cream); }
  .unsafe { box-shadow: inset 0 0 0 1px var(--alarm); }
}
