@import "stet/look";

@palette { color: #c2410c; gray: warm }

:root {
  --radius: 8px;
  --mono: ui-monospace, "SF Mono", "Cascadia Mono", Menlo, Consolas, "DejaVu Sans Mono", monospace;

  /* What's written is on paper, and what's said is on a dark panel like a radio's. */
  --desk: light-dark(#ece6d9, #141311);
  --paper: light-dark(#fffdf7, #23211d);
  --rule: light-dark(#ddd4c0, #403c34);
  --radio: #12201f;
  --radio-rule: #2a403d;

  /* Each of these colors means the same thing wherever it's used. */
  --cue: #ffb454;
  --figure: light-dark(#0b5c8a, #8fd6ff);
  --letter: light-dark(#1c6b45, #9fe6bd);
  --marker: light-dark(#ffe680, #5e4c0a);
  --wrong: light-dark(#b3261e, #ff9d94);
}

body { background: var(--desk) }

.dark button:not([class], [role]) { background: var(--radio-rule) }

.caption {
  margin: 0;
  color: var(--muted-foreground);
  font-size: 0.75rem;
  font-weight: 700;
  letter-spacing: 0.08em;
  text-transform: uppercase;
}

.hint { margin: 0; color: var(--muted-foreground); font-size: 0.875rem }

mark {
  padding: 0.05em 0.2em;
  border-radius: 3px;
  background: var(--marker);
  color: var(--foreground);
}

.toolbar { display: flex; flex-wrap: wrap; align-items: center; gap: 0.5rem }
.toolbar > :first-child { flex: 1 1 15rem }
