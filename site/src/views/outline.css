.outline {
  display: flex;
  flex-direction: column;
  gap: 0.25rem;
  min-height: 14.85rem;
  contain: size;  /* Its rows scroll, and never make it taller. */
  padding: 0.75rem 0.5rem 0.5rem;
}

header {
  display: flex;
  align-items: center;
  justify-content: space-between;
  padding-inline: 0.5rem;
}

header button { font-size: 0.8rem; }
h2 { margin: 0; }
p { margin: 0; padding-inline: 0.5rem; color: var(--muted-foreground); font-size: 0.75rem; }

/* A plain `flex: 1` would start from the rows' own height wherever the panel isn't stretched. */
.rows, .nothing { flex: 1 1 0px; min-height: 0; font-size: 0.875rem; }

/* A row that's short of room cuts its name, and never its uptime. */
.outline :global(.tree-detail) { flex: none; max-width: none; }

/* Paper can't scroll. */
@media print {
  .outline { contain: none; }
  .rows { flex: none; }
}
