.week {
  grid-area: week;
  display: flex;
  gap: 0.25rem;
  margin: 0 var(--side);
  padding: 0;
  border: 0;
  box-shadow: none;
}

.week :global([role="tab"]) {
  flex: 1 1 0;
  flex-direction: column;
  gap: 0;
  min-width: 0;
  height: auto;
  margin: 0;
  padding: 0.3rem 0;
  border: 0;
  border-radius: 0.6rem;
  background: var(--muted);
  box-shadow: none;
  color: var(--dim);
  font-size: 0.85rem;
  line-height: 1.15;
}

.week :global([role="tab"]:last-child) { flex-grow: 1.5; }
.week :global([aria-selected="true"]) { background: #5a43a0; color: var(--cream); }
.stars { color: rgb(255 255 255 / 0.18); font-size: 0.7rem; }
.stars b { color: var(--gold); font-weight: inherit; }
.unearned::before { content: "★"; }

.story { grid-area: story; margin: 0.8rem var(--side) 0; }
h2 { margin: 0; color: var(--gold); font-size: 1.25rem; }
h2 .stars { margin-left: 0.5rem; font-size: 0.8em; line-height: 1; }

p {
  margin: 0.15rem 0 0;
  color: var(--dim);
  font-size: 0.9rem;
  line-height: 1.4;
}

@media (orientation: portrait), (max-height: 32rem) {
  .story { margin-top: 0.4rem; }
  h2 { font-size: 1rem; }
  p { font-size: 0.8rem; line-height: 1.3; }
}

/* With only one color for text, a star that isn't earned has to differ by its shape. */
@media (forced-colors: active) {
  .unearned::before { content: "☆"; }
  .stars, .stars b { color: inherit; }
  .week :global([aria-selected="true"]) { background: Highlight; color: HighlightText; }
}
