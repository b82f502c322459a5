.help { width: 32rem; font-size: 0.92rem; }
.help h2 { outline: none; color: var(--gold); }

.help ul {
  display: grid;
  gap: 0.5rem;
  padding-left: 1.1rem;
  color: var(--dim);
}

.help b { color: var(--cream); }
