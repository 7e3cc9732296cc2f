.ranking {
  container-type: inline-size;
  display: grid;
  grid-template-columns: minmax(0, 1fr);
  gap: 0.35rem;
}

h2 { margin: 0; font-size: 1.05rem; }
p { max-width: none; margin: 0 0 0.4rem; font-size: 0.85rem; }
.part small { flex-basis: 100%; font-size: 0.75rem; line-height: 1.1; }

.rank { flex: none; min-width: 1.25rem; color: var(--muted-foreground); }
.part { display: flex; align-items: baseline; gap: 0.5rem; }
.about { display: flex; flex-wrap: wrap; align-items: center; gap: 0.1rem 0.4rem; }

.part button {
  flex: 0 1 auto;
  color: inherit;
  font-weight: 550;
  text-align: start;
  text-decoration: none;
  white-space: normal;
  overflow-wrap: anywhere;
}

.part button:hover, .part button[aria-current="true"] {
  color: var(--primary-text);
  text-decoration: underline;
}

.saving { display: inline-flex; align-items: center; gap: 0.5rem; }
.track { display: flex; width: 3.5rem; height: 0.5rem; background: var(--secondary); }
.track span { background: var(--saving); transition: width 0.3s; }
.needed { font-size: 0.9rem; }
.amount { min-width: 4.5rem; }

/* Where the table is narrow, the figures leave room for the names. */
@container (max-width: 50rem) {
  .track { width: 1.5rem; }
  .needed { font-size: 0.8rem; }
  .ranking :global(th button) { height: auto; text-align: end; white-space: normal; }
  .needed .muted { display: block; white-space: normal; }
}

/* On a part's card, its name and uptime share a line, over its figures. */
@media screen and (max-width: 48rem) {
  .ranking :global(td) { padding-inline: 0; }
  .ranking :global(td[data-label="Reach"]) { flex: 0 0 3.7rem; }
  .ranking :global(td[data-label="Saved if perfect"]) { flex: none; min-width: 33%; }
  .ranking :global(td[data-label="Uptime needed"]) { flex: 1 1 5.5rem; min-width: min-content; }
  .part small { flex-basis: auto; }
  .saving { gap: 0.3rem; }
  .amount { min-width: 0; white-space: nowrap; }
}
