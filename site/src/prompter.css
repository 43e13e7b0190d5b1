.on-air { border-color: transparent; background: var(--cue); color: var(--radio); font-weight: 700 }
.on-air:hover { background: #ffc77d }

.prompter {
  display: grid;
  grid-template: auto minmax(0, 1fr) auto / minmax(0, 1fr);
  gap: 1rem;
  width: 100vw;
  max-width: none;
  height: 100dvh;
  max-height: none;
  margin: 0;
  padding: clamp(1rem, 3vw, 2.5rem);
  border: 0;
  border-radius: 0;
  background: var(--radio);
  color: #f4f1e8;
}

.top, .bottom { display: flex; align-items: center; justify-content: space-between; gap: 1rem }
.top p { min-width: 8.5rem }
progress { flex: 1; min-width: 0 }

.bottom button {
  flex: 0 1 12rem;
  min-height: 3.5rem;
  font-size: 1.15rem;
  touch-action: manipulation;
}

.lines {
  display: grid;
  grid-template-rows: 1fr auto 1fr;
  gap: 5dvh;
  overflow-y: auto;
  text-align: center;
}

.lines p { margin: 0; color: inherit; line-height: 1.25; text-wrap: balance }
#this-line { font-size: clamp(2rem, 5.5vw, 4.5rem) }
#previous-line, #next-line { font-size: clamp(1.1rem, 2.2vw, 1.8rem); opacity: 0.6 }
#previous-line { align-self: end }
