@import "stet/look";

/* The blue of the Estonian flag. */
@palette { color: #0072ce; gray: cool }

:root { --font-size: 15px; }
:root { background: light-dark(#f1f4f8, #0e1114); }

.page { max-width: 100rem; margin-inline: auto; padding: 0 1.25rem 2rem; }
.masthead { display: flex; flex-wrap: wrap; align-items: center; justify-content: space-between; gap: 0.5rem 1rem; padding-block: 0.9rem; }
.masthead h1 { font-size: 1.3rem; letter-spacing: -0.01em; }
.masthead p { margin: 0; color: var(--muted-foreground); font-size: 0.85rem; }

main { display: grid; grid-template-columns: minmax(0, 1fr) 21rem; gap: 1rem; align-items: start; }
.results { display: grid; grid-template-columns: minmax(0, 1fr); gap: 1rem; }

.panel { padding: 1rem 1.25rem; border: 1px solid var(--border); border-radius: 0.75rem; background: var(--card); }
.eyebrow { color: var(--muted-foreground); font-size: 0.72rem; font-weight: 650; letter-spacing: 0.06em; text-transform: uppercase; }
.field { display: grid; gap: 0.2rem; min-width: 0; }
.field input { width: 100%; min-width: 0; }
