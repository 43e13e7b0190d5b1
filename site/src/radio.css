.radio {
  container-type: inline-size;
  display: flex;
  flex-direction: column;
  overflow: hidden;
  border-radius: 14px;
  background: var(--radio);
  color: #f4f1e8;
  box-shadow: 0 0 0 1px var(--radio-rule), 0 12px 28px -14px #000a;
}

.steps { flex: none; gap: 0; margin: 0; border-color: var(--radio-rule); background: #0c1716 }

.steps :global([role="tab"]) {
  flex: 1;
  justify-content: center;
  min-height: 3rem;
  font-weight: 600;
}

.steps :global([aria-selected="true"]) { color: var(--cue) }

.panel {
  display: grid;
  grid-template-columns: minmax(0, 1fr);
  align-content: start;
  gap: 0.9rem;
  flex: 1;
  margin: 0;
  padding: 1rem clamp(0.75rem, 2vw, 1.25rem);
  overflow-y: auto;
}

@media screen and (width >= 58rem) {
  .radio { position: sticky; top: 1rem; height: calc(100dvh - 5.5rem) }
}

@media print {
  .radio {
    --cue: #8a4b00;
    --radio: white;
    --letter: #1c6b45;
    --figure: #0b5c8a;
    --wrong: #b3261e;
    --muted-foreground: #555;
    display: block;
    overflow: visible;
    color: black;
    box-shadow: none;
    print-color-adjust: exact;
  }

  .panel { display: block; overflow: visible }
  .steps, .panel :global(.toolbar), .panel :global(label) { display: none }
  .panel :global(del) { background: none }
}
