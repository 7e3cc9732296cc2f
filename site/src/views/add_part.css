.add-part { display: grid; grid-template-columns: minmax(0, 1fr) var(--number-width); gap: 0.4rem; }
.add-part > * { min-width: 0; margin: 0; }
.add-part :global(input) { width: 100%; min-width: 0; }
.add-part > small, .add-part > button { grid-column: 1 / -1; justify-self: stretch; }
