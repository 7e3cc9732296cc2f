.diagram { container-type: inline-size; padding: 0; overflow: hidden; }

header {
  display: flex;
  flex-wrap: wrap;
  align-items: center;
  justify-content: space-between;
  gap: 0.5rem;
  padding: 0.75rem 1.25rem 0.25rem;
}

h2 { min-width: 0; margin: 0; font-size: 1.05rem; overflow-wrap: anywhere; }

footer {
  display: flex;
  flex-wrap: wrap;
  gap: 0.25rem 1.25rem;
  padding: 0.5rem 1.25rem;
  border-top: 1px solid var(--border);
  color: var(--muted-foreground);
  font-size: 0.78rem;
}

footer span { display: inline-flex; align-items: center; gap: 0.4rem; }

.key-gate {
  width: 1.15rem;
  border: 1.5px solid var(--input);
  border-radius: 50%;
  font-size: 0.65rem;
  font-style: normal;
  font-weight: 700;
  line-height: calc(1.15rem - 3px);
  text-align: center;
}

.key-bar { width: 1.25rem; height: 4px; background: var(--saving); }

/* Everything inside is sized in --px, which is one pixel of the layout at the drawing's scale. */
.drawing { position: relative; width: 100cqw; aspect-ratio: var(--width) / var(--height); }

.drawing > * {
  --px: calc(100cqw / var(--width));
  position: absolute;
  font-size: calc(12.5 * var(--px));
}

.wires { inset: 0; width: 100%; height: 100%; pointer-events: none; }
polyline { fill: none; stroke: var(--input); stroke-width: 1.75; stroke-linejoin: round; }
.gate circle { fill: var(--card); stroke: var(--input); stroke-width: 1.75; }

.gate text {
  fill: var(--foreground);
  font-size: 11px;
  font-weight: 700;
  text-anchor: middle;
  dominant-baseline: central;
}

.frame, .tile {
  left: calc(var(--x) * var(--px));
  top: calc(var(--y) * var(--px));
  display: flex;
  flex-direction: column;
  align-items: stretch;
  gap: 0;
  width: calc(var(--w) * var(--px));
  height: calc(var(--h) * var(--px));
  min-height: 0;
  overflow: hidden;
  line-height: 1.2;
  text-align: start;
  cursor: pointer;
}

strong { font-weight: 600; }
small { color: var(--muted-foreground); font-size: 0.92em; font-variant-numeric: tabular-nums; }

.frame {
  justify-content: start;
  padding: 0.5em 0.8em;
  border: 1px solid var(--border);
  border-radius: 0.8em;
  background: color-mix(in srgb, var(--foreground) 3%, transparent);
}

.label { display: grid; align-self: start; max-width: 100%; }
.label > * { overflow: hidden; text-overflow: ellipsis; white-space: nowrap; }
.frame.unfinished { border: 1px dashed var(--warning); background: var(--warning-soft); }

.tile {
  justify-content: space-between;
  padding: 0.35em 0.55em 0.5em;
  border: 1px solid var(--hue-ink, var(--input));
  border-radius: 0.5em;
  background: var(--hue-tint, var(--card));
}

.tile strong {
  display: -webkit-box;
  overflow: hidden;
  line-height: 1.12;
  overflow-wrap: anywhere;
  white-space: normal;
  -webkit-box-orient: vertical;
  -webkit-line-clamp: 2;
}

.details { display: flex; align-items: center; justify-content: space-between; }

.saving {
  position: absolute;
  bottom: 0;
  left: 0;
  height: 0.32em;
  background: var(--saving);
  transition: width 0.3s;
}

.frame:hover, .tile:hover { border-color: var(--primary); }
.twin { outline: 2px dashed var(--primary); outline-offset: 1px; }
[aria-current="true"] { outline: 2px solid var(--primary); outline-offset: 1px; }

.frame:focus-visible, .tile:focus-visible {
  outline: 3px solid var(--foreground);
  outline-offset: 1px;
}

.terminal {
  left: calc(var(--x) * var(--px));
  top: calc(var(--y) * var(--px));
  padding: 0.35em 0.6em;
  border-radius: 2em;
  background: var(--foreground);
  color: var(--background);
  font-size: calc(11 * var(--px));
  font-weight: 600;
  line-height: 1.2;
  translate: -60% -50%;
}

.terminal:last-child { translate: -40% -50%; }

.hint {
  max-width: none;
  min-height: 1.5rem;
  margin: 0;
  padding-inline: 1.25rem;
  color: var(--muted-foreground);
  font-size: 0.85rem;
}

.hint button { min-height: 0; font-size: inherit; }
.drilling .saving { display: none; }
.drilling polyline { stroke: var(--border); }
.drilling .reached { stroke: var(--success-mark); stroke-width: 3; }
.drilling .tile:not(:focus-visible) { outline: none; }
.drilling .terminal { background: var(--success); }
.drilling .terminal.failing { background: var(--destructive); text-decoration: line-through; }

.frame.failing {
  border-color: color-mix(in srgb, var(--destructive) 45%, transparent);
  background: var(--destructive-soft);
}

.tile.failing {
  border-color: var(--destructive-fill);
  background: var(--destructive-fill);
  color: var(--destructive-foreground);
}

.tile.failing small { color: inherit; }
