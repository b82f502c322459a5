.picker {
  display: grid;
  grid-template-columns: 1fr 5.5rem auto;
  align-items: center;
  gap: 0 0.5rem;
  margin: 0;
}

p { margin: 0; font-size: 0.85rem; }

.current {
  position: relative;
  display: flex;
  flex-wrap: wrap;
  align-items: baseline;
  gap: 0 0.4rem;
  font-weight: 700;
}

input { width: 100%; min-width: 0; }
.refusal { grid-column: 1 / -1; color: var(--alarm); }

@media (forced-colors: active) {
  .refusal { font-weight: 700; }
}
