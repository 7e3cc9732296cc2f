.offers :global(tr) { --row-background: var(--card); }
.offers :global(th) { background: var(--card); }
.offers :global(td) { padding-block: 0.3rem; }

.tick { display: flex; align-items: center; gap: 0.6rem; margin: 0; font-weight: 400; }
.tick input { flex: none; margin: 0; }
.offered-part { display: flex; flex-wrap: wrap; align-items: center; gap: 0.1rem 0.4rem; }
.offered-part b { font-weight: 550; white-space: normal; overflow-wrap: anywhere; }
.entry { display: inline-block; width: var(--number-width); white-space: normal; }

@media screen and (max-width: 48rem) {
  .offers :global(tbody tr) { gap: 0.1rem 0.4rem; padding-block: 0.45rem; }
  .offers :global(td) { padding-block: 0; }
  .tick { padding-inline-end: 0.4rem; }
}
