header {
  display: flex;
  flex-wrap: wrap;
  align-items: baseline;
  justify-content: space-between;
  gap: 0 1rem;
  margin-bottom: 0.6rem;
}

h2 { margin: 0; font-size: 1.6rem; font-weight: 800 }

ol {
  display: grid;
  grid-template-columns: repeat(5, minmax(0, 1fr));
  gap: 1px;
  margin: 0;
  padding: 1px;
  list-style: none;
}

li { display: grid; margin: 0; box-shadow: 0 0 0 1px var(--rule) }

.box {
  display: grid;
  grid-template: 0.9rem 1fr 1rem / minmax(0, 1fr);
  align-items: center;
  gap: 0;
  min-height: 3.9rem;
  padding: 0.2rem 0.15rem;
  border-radius: 0;
  text-align: center;
  white-space: normal;
}

.position, .which, .kind {
  color: var(--muted-foreground);
  font-size: 0.68rem;
  font-weight: 400;
  line-height: 1;
}

.position { grid-area: 1 / 1; justify-self: start; padding-inline-start: 0.2rem }

.which {
  grid-area: 1 / 1;
  justify-self: end;
  padding-inline-end: 0.2rem;
  color: var(--foreground);
  font-weight: 700;
}

.gap {
  grid-template: none;
  background: repeating-linear-gradient(135deg, transparent 0 6px, var(--desk) 6px 12px);
  color: var(--wrong);
  font-style: italic;
  font-weight: 600;
}

/* A long word shrinks to fit its box, and only wraps once it would be too small to read. */
.text {
  font: 700 clamp(0.6rem, 27cqi / max(var(--length), 7), 1.05rem) / 1.25 var(--mono);
  overflow-wrap: anywhere;
}

.kind-figures, .kind-mixed { color: var(--figure) }
.kind-initials { color: var(--letter) }
.kind-punctuation { color: var(--muted-foreground); font-weight: 400 }

button.box { width: 100% }
button.box:hover, button.box[aria-expanded="true"] { background: var(--desk) }

.reading { display: grid; max-width: 17rem; padding-block: 0.2rem; white-space: normal }
