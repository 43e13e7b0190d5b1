.on-air { border-color: transparent; background: var(--cue); color: var(--radio); font-weight: 700 }
.on-air:hover { background: #ffc77d }

.prompter {
  display: grid;
  grid-template: auto minmax(0, 1fr) auto / minmax(0, 1fr);
  gap: 1rem;
  width: 100vw;
  max-width: none;
  height: 100dvh;
  max-height: none;
  margin: 0;
  padding: clamp(1rem, 3vw, 2.5rem);
  border: 0;
  border-radius: 0;
  background: var(--radio);
  color: #f4f1e8;
}

.top, .bottom { display: flex; align-items: center; justify-content: space-between; gap: 1rem }
.top p { min-width: 8.5rem }
progress { flex: 1; min-width: 0 }

.bottom button {
  flex: 0 1 12rem;
  min-height: 3.5rem;
  font-size: 1.15rem;
  touch-action: manipulation;
}

.stage { display: grid; grid-template: minmax(0, 1fr) auto / minmax(0, 1fr); text-align: center }

/* These are the smallest type and its row. The current line grows from them as far as it fits. */
.lines {
  display: grid;
  grid-template-rows: 1fr auto 1fr;
  gap: 5dvh;
  overflow-y: auto;
  font-size: 1rem;
  line-height: 1.25;
}

.lines.alone { grid-template-rows: auto; align-content: safe center }
.alone :is(#previous-line, #next-line) { display: none }

.lines p { margin: 0; color: inherit; line-height: inherit; text-wrap: balance }
#this-line { font-size: calc(1em + (clamp(2rem, 5.5vw, 4.5rem) - 1em) * var(--growth)) }
#previous-line, #next-line { font-size: clamp(1.1rem, 2.2vw, 1.8rem); opacity: 0.6 }
#previous-line { align-self: end }

#more {
  margin: 0.4rem 0 0;
  padding: 0.1rem 0.5rem;
  border-radius: var(--radius);
  background: var(--marker);
  color: inherit;
  font-weight: 700;
}

/* A page that's zoomed far in still needs room for a row or two. */
@media (height < 19rem) {
  .prompter { gap: 0.25rem; padding: 0.5rem }
  .stage, .bottom { margin: 0 }
  .bottom button { min-height: 2.25rem }
}
