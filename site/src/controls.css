.hold {
  width: 100%;
  height: 3.5rem;
  border: 0;
  border-radius: 1rem;
  background: var(--soup);
  box-shadow: 0 5px 0 #4d8f24;
  color: #16240a;
  font-size: 1.25rem;
  font-weight: 700;
  font-variant-numeric: tabular-nums;
  touch-action: none;
  scroll-margin-bottom: 4px;
}

.lid-held, .lid-rattling { translate: 0 4px; box-shadow: none; }
.lid-rattling { background: #ffab3d; animation: rattle 90ms linear infinite alternate; }

.hold[aria-disabled="true"] {
  opacity: 1;
  background: var(--edge);
  box-shadow: none;
  color: var(--cream);
}

@keyframes rattle {
  from { rotate: -0.8deg; }
  to { rotate: 0.8deg; }
}

@media (prefers-reduced-motion: reduce) {
  .lid-rattling { animation: none; }
}

.figures {
  display: grid;
  grid-template-columns: repeat(3, 1fr);
  gap: 0.5rem;
  margin: 0;
  text-align: center;
}

.figures dt { color: var(--dim); font-size: 0.8rem; }

.figures dd {
  margin: 0;
  font-size: 1.25rem;
  font-weight: 700;
  font-variant-numeric: tabular-nums;
}

.figures small { color: var(--dim); font-size: 0.85rem; font-weight: 400; }
.wet dd { color: var(--alarm); }

.advice {
  margin: 0;
  color: var(--dim);
  font-size: 0.85rem;
  text-align: center;
}

@media (forced-colors: active) {
  .hold { border: 3px solid; }
  .hold[aria-disabled="true"] { border-style: dashed; }
}
