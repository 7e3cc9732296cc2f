@import "stet/look";

/* The blue of the Estonian flag. */
@palette { color: #0072ce; gray: cool }

:root { --font-size: 15px; --saving: light-dark(#e8830c, #f5a63c); }
:root { background: light-dark(#f1f4f8, #0e1114); }

.page { max-width: 1500px; margin-inline: auto; padding: 0 1.25rem 2rem; }

.masthead {
  display: flex;
  flex-wrap: wrap;
  align-items: center;
  justify-content: space-between;
  gap: 0.5rem 1rem;
  padding-block: 0.9rem;
}

.masthead h1 { font-size: 1.3rem; letter-spacing: -0.01em; }
.masthead p { margin: 0; color: var(--muted-foreground); font-size: 0.85rem; }

main { display: grid; grid-template-columns: minmax(0, 1fr) 21rem; gap: 1rem; align-items: start; }
.results { display: grid; grid-template-columns: minmax(0, 1fr); gap: 1rem; }

aside {
  position: sticky;
  top: 0.5rem;
  display: grid;
  grid-template-columns: minmax(0, 1fr);
  grid-template-rows: 1fr max-content;
  gap: 1rem;

  /* The outline takes the room that's left in the window, below the masthead. */
  min-height: calc(100dvh - 5.5rem);
  max-height: calc(100dvh - 1rem);
  overflow-y: auto;
}

.panel {
  padding: 1rem 1.25rem;
  border: 1px solid var(--border);
  border-radius: 0.75rem;
  background: var(--card);
}

.eyebrow {
  color: var(--muted-foreground);
  font-size: 0.72rem;
  font-weight: 650;
  letter-spacing: 0.06em;
  text-transform: uppercase;
}

.field { display: grid; gap: 0.2rem; min-width: 0; }

.field-problem {
  min-width: 0;
  padding: 0.25rem 0.6rem;
  border: 1px solid var(--destructive);
  border-radius: var(--radius);
  background: var(--popover);
  pointer-events: none;
}

.field .input:has([aria-invalid="true"]) { border-color: var(--destructive); }
.field input { width: 100%; min-width: 0; }

/* A number's field holds "100.0000" and its unit, even in a touch screen's larger type. */
:root { --number-width: calc(8ch + 3.25rem); }
.input > [inputmode] { padding-inline-end: 0; }

/* The table of parts and the table of offers. */
.data-table tr { --row-background: var(--card); }
.data-table th { background: var(--card); }
.data-table td { padding-block: 0.3rem; }
.data-table :is(.uptime, .entry) {
  display: inline-block;
  width: var(--number-width);
  white-space: normal;
}

/* Here a table draws a card for each row. */
@media screen and (max-width: 48rem) {
  .data-table tbody tr { gap: 0.1rem 0.4rem; padding-block: 0.45rem; }
  .data-table td { padding-block: 0; }
}

[data-hue="1"] { --hue-tint: var(--tint-4); --hue-ink: var(--ink-4); }
[data-hue="2"] { --hue-tint: var(--tint-3); --hue-ink: var(--ink-3); }
[data-hue="3"] { --hue-tint: var(--tint-5); --hue-ink: var(--ink-5); }
[data-hue="4"] { --hue-tint: var(--tint-6); --hue-ink: var(--ink-6); }
[data-hue="5"] { --hue-tint: var(--tint-1); --hue-ink: var(--ink-1); }
[data-hue="6"] { --hue-tint: var(--tint-2); --hue-ink: var(--ink-2); }

.shared-mark {
  display: inline-flex;
  flex: none;
  align-items: center;
  gap: 0.2em;
  padding: 0 0.35em;
  border-radius: 1em;
  background: var(--hue-tint);
  color: var(--hue-ink);
  font-size: 0.85em;
  font-weight: 600;
}

.shared-mark svg { width: 1em; height: 1em; }

/* The page scrolls to a block as soon as Tab has moved the diagram, so that move can't take time. */
.zoomable-picture:has(:focus-visible) { transition: none; }

/* A long notice scrolls beside its ×, and so does a long list of them. */
.toasts { overflow-y: auto; }
.toast > span { max-height: 50dvh; overflow-y: auto; overflow-wrap: anywhere; }

/* In their usual corner, notices about a file would cover the button that adds the next one. */
@media (min-width: 1101px) {
  .toasts { --toasts-inset: auto calc(max(0px, 50vw - 750px) + 23.25rem) 1rem auto; }
}

@media (max-width: 1100px) {
  .page { padding-inline: 0.75rem; }
  main { grid-template-columns: minmax(0, 1fr); }

  /* In one column, the selected block comes straight after the diagram. */
  .results, aside { display: contents; }
  .outline { order: 1; }
  .ranking, .buying { order: 2; }
}
.toolbar { --gap: 0.25rem; }
.page > .alert { margin-bottom: 1rem; }
.small-print { padding: 1rem 0.25rem 0; color: var(--muted-foreground); font-size: 0.8rem; }
.small-print p { max-width: 58rem; margin: 0.25rem 0; }

@media print {
  aside { max-height: none; }
}

/* A table only becomes cards on a screen, so narrow paper needs its own. */
@media print and (max-width: 44rem) {
  .data-table :is(table, tbody, td) { display: block; height: auto; border: 0; }
  .data-table :is(thead, .table-actions) { display: none; }
  .data-table tr { display: flex; flex-wrap: wrap; border-top: 1px solid var(--border); }
  .data-table td:first-child { flex-basis: 100%; }
  .data-table td + td::before { content: attr(data-label); display: block; font-size: 0.75rem; }
}
