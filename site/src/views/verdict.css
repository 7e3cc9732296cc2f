.verdict {
  display: grid;
  grid-template-columns: 15.5rem minmax(0, 1fr);
  min-height: 14.85rem;
  padding: 0;
}

.promise {
  display: grid;
  gap: 0.5rem;
  align-content: start;
  padding: 1rem 1.25rem;
  border-inline-end: 1px solid var(--border);
}

.promise :global(input) { font-size: 1.9rem; font-weight: 650; height: 3.25rem; }
.promise :global(.input) { height: auto; font-size: 1.25rem; }
.allowed { color: var(--muted-foreground); font-size: 0.82rem; }
.usual { display: flex; flex-wrap: wrap; gap: 0.25rem; }
.usual button { flex: 1; min-width: 0; padding-inline: 0.25rem; font-size: 0.75rem; }

.answer {
  --tone: var(--success);
  display: grid;
  gap: 0.8rem;
  align-content: start;
  padding: 1rem 1.5rem 0.8rem;
}

.answer.broken { --tone: var(--destructive); }
.answer.waiting { --tone: var(--muted-foreground); align-content: center; }

.answer h2 {
  display: flex;
  align-items: center;
  gap: 0.5rem;
  color: var(--tone);
  font-size: 1.4rem;
}

.figures { display: flex; flex-wrap: wrap; gap: 0.5rem 2.5rem; margin: 0; }
.figures dt { color: var(--muted-foreground); font-size: 0.8rem; font-weight: 400; }
.figures dd { margin: 0; font-size: 1.4rem; font-weight: 650; font-variant-numeric: tabular-nums; }
.figures .margin { color: var(--tone); }

.budget {
  position: relative;
  display: flex;
  height: 0.6rem;
  margin-bottom: 1rem;
  background: var(--accent);
}

.budget > div { transition: width 0.3s, left 0.3s; }
.within { background: var(--primary); }

.over {
  background: repeating-linear-gradient(-45deg, var(--destructive) 0 5px, var(--destructive-soft) 5px 7px);
}

.limit {
  position: absolute;
  top: -0.25rem;
  height: 1.9rem;
  margin-left: -1px;
  border-left: 2px solid;
}

.limit span {
  position: absolute;
  right: 0.45rem;
  bottom: -0.15rem;
  font-size: 0.75rem;
  white-space: nowrap;
}

.limit.early span { right: auto; left: 0.35rem; }

.insights {
  display: grid;
  grid-column: 1 / -1;
  gap: 0.2rem;
  margin: 0;
  padding: 0.6rem 1.25rem;
  border-top: 1px solid var(--border);
  font-size: 0.85rem;
}

.insights li { display: flex; gap: 0.5rem; max-width: none; margin: 0; overflow-wrap: anywhere; }
h2, p { margin: 0; }
.usual [aria-pressed="true"] { background: var(--primary); color: var(--primary-foreground); }

.best-buy {
  display: flex;
  grid-column: 1 / -1;
  align-items: start;
  gap: 0.5rem;
  max-width: none;
  padding: 0.6rem 1.25rem;
  border-top: 1px solid var(--border);
  font-size: 0.85rem;
}

.best-buy span { flex: 1; font-weight: 550; }
.best-buy button { flex: none; font-size: inherit; }
.best-buy + .insights { margin-top: -0.4rem; padding-top: 0; border-top: 0; }

.insights :global(svg), .best-buy :global(svg) { flex: none; margin-top: 0.2em; color: var(--muted-foreground); }

@media (max-width: 44rem) {
  .verdict { grid-template-columns: minmax(0, 1fr); }
  .promise { border-inline-end: 0; border-bottom: 1px solid var(--border); }
  .answer { padding-inline: 1.25rem; }
}
