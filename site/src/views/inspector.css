.inspector {
  display: grid;
  grid-template-columns: minmax(0, 1fr);
  gap: 0.6rem;
  padding: 0.75rem 1rem 1rem;
  outline: none;
}

header { display: flex; align-items: center; gap: 0.5rem; min-height: 1.9rem; }
h2, p { margin: 0; }

.around {
  display: block;
  flex: 1;
  min-width: 0;
  overflow: hidden;
  font-size: 0.8rem;
  text-align: start;
  text-overflow: ellipsis;
  white-space: nowrap;
}

.name-and-uptime {
  display: grid;
  grid-template-columns: minmax(0, 1fr) var(--number-width);
  gap: 0.4rem;
  align-items: start;
}

.note { color: var(--muted-foreground); font-size: 0.82rem; }
.rule { display: flex; align-items: center; gap: 0.5rem; white-space: nowrap; }
.rule select { width: auto; min-width: 0; }
.segmented { display: flex; flex: 1; width: 100%; }
.segmented button { flex: 1; padding-inline: 0.4rem; white-space: nowrap; }
.adding { display: grid; gap: 0.4rem; padding-top: 0.75rem; border-top: 1px solid var(--border); }
.whole-groups { display: grid; grid-template-columns: 1fr 1fr; gap: 0.4rem; }
