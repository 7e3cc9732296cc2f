.add-offer {
  display: grid;
  grid-template-columns: minmax(0, 1fr) var(--number-width) var(--number-width) auto;
  gap: 0.4rem;
  max-width: none;
}

.add-offer > * { min-width: 0; margin: 0; }
.add-offer :global(input) { width: 100%; min-width: 0; }
.add-offer > small { grid-column: 1 / -1; overflow-wrap: anywhere; }

@media (max-width: 44rem) {
  .add-offer { grid-template-columns: minmax(0, 1fr) minmax(0, 1fr); }
  .for-part, .add-offer > button { grid-column: 1 / -1; }
}
