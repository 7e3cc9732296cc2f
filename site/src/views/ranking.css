.ranking { display: grid; grid-template-columns: minmax(0, 1fr); gap: 0.35rem; }
h2 { margin: 0; font-size: 1.05rem; }
p { max-width: none; margin: 0 0 0.4rem; font-size: 0.85rem; }
.ranking :global(tr) { --row-background: var(--card); }
.ranking :global(th) { background: var(--card); }
.ranking :global(td) { padding-block: 0.3rem; }
.part small { flex-basis: 100%; font-size: 0.75rem; line-height: 1.1; }

.rank { min-width: 1.25rem; color: var(--muted-foreground); }
.part { display: flex; align-items: baseline; gap: 0.5rem; }
.about { display: flex; flex-wrap: wrap; align-items: center; gap: 0.1rem 0.4rem; }

.part button {
  color: inherit;
  font-weight: 550;
  text-align: start;
  text-decoration: none;
  white-space: normal;
  overflow-wrap: anywhere;
}

.part button:hover, .part button[aria-current="true"] {
  color: var(--primary-text);
  text-decoration: underline;
}

.uptime { display: inline-block; width: 6.75rem; white-space: normal; }
.saving { display: inline-flex; align-items: center; gap: 0.5rem; }
.track { display: flex; width: 3.5rem; height: 0.5rem; background: var(--secondary); }
.track span { background: var(--saving); transition: width 0.3s; }
.needed { font-size: 0.9rem; }
.amount { min-width: 4.5rem; }
