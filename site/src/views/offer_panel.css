.buying { display: grid; grid-template-columns: minmax(0, 1fr); gap: 0.75rem; outline: none; }
h2 { margin: 0 0 -0.4rem; font-size: 1.05rem; }
p { max-width: none; margin: 0; font-size: 0.85rem; }

.sets {
  display: grid;
  grid-template-columns: repeat(auto-fit, minmax(min(19rem, 100%), 1fr));
  gap: 0.75rem 2rem;
  padding-top: 0.75rem;
  border-top: 1px solid var(--border);
}

.sets > div { display: grid; gap: 0.4rem; align-content: start; }
header { display: flex; align-items: center; justify-content: space-between; gap: 0.5rem; }
h3 { margin: 0; }
.sets [role="status"] { font-size: 0.95rem; font-weight: 550; }
ul { margin: 0; padding-inline-start: 1.1rem; font-size: 0.85rem; overflow-wrap: anywhere; }
li { margin: 0; }
.invitation { font-size: 0.85rem; font-weight: 400; }
dl { display: flex; flex-wrap: wrap; gap: 0.25rem 1.5rem; margin: 0; }
dt { color: var(--muted-foreground); font-size: 0.8rem; font-weight: 400; }
dd { margin: 0; font-size: 1.1rem; font-weight: 650; font-variant-numeric: tabular-nums; }
