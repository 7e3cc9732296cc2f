.buying { display: grid; grid-template-columns: minmax(0, 1fr); gap: 0.75rem; outline: none; }
h2 { margin: 0 0 -0.4rem; font-size: 1.05rem; }
p { max-width: none; margin: 0; font-size: 0.85rem; }
