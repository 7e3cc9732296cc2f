.what-if { display: grid; gap: 0.25rem; margin: 0; overflow-wrap: anywhere; }
svg { width: 100%; max-width: 24rem; }
text { fill: var(--muted-foreground); font-size: 10.5px; }
figcaption { margin: 0; color: var(--foreground); font-size: 0.85rem; font-weight: 550; }
.kept { fill: var(--success-soft); }
.kept-label, .limit-label { fill: var(--success); }
.limit { stroke: var(--success-mark); stroke-dasharray: 4 3; }
.downtime { stroke: var(--saving); stroke-width: 2.5; stroke-linecap: round; }
.crossing { fill: var(--card); stroke: var(--success); stroke-width: 2; }
.now { fill: var(--foreground); }
