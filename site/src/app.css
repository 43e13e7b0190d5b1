.page { max-width: 84rem; margin: 0 auto; padding: 0 clamp(0.5rem, 2vw, 1.5rem) 1rem }

header {
  display: flex;
  flex-wrap: wrap;
  align-items: center;
  gap: 0.6rem;
  min-height: 4.5rem;
  padding-block: 0.6rem;
}

.starts { display: flex; gap: 0.6rem }
header button:not(.primary) { background: var(--paper); box-shadow: 0 0 0 1px var(--rule) }
hgroup { display: block; flex: 1 }
h1 { margin: 0; font-size: 1.3rem; font-weight: 800; line-height: 1.2; white-space: nowrap }

.logo {
  display: grid;
  flex: none;
  place-items: center;
  width: 2.6rem;
  height: 2.6rem;
  border-radius: 10px;
  background: var(--radio);
  color: var(--cue);
  font-size: 1.3rem;
}

main { display: grid; grid-template-columns: minmax(0, 1fr); align-items: start; gap: 1.25rem }

.paper {
  container-type: inline-size;
  display: grid;
  grid-template-columns: minmax(0, 1fr);
  gap: 1.1rem;
  padding: clamp(0.75rem, 2vw, 1.5rem);
  border-radius: 14px;
  background: var(--paper);
  box-shadow: 0 0 0 1px var(--rule), 0 8px 24px -14px #0005;
}

/* On a phone, the two ways to start a message have a row to themselves. */
@media (width < 38rem) {
  .starts { flex-basis: 100% }
  .starts button { flex: 1; padding-inline: 0.5rem }
}

@media screen and (width >= 58rem) {
  main { grid-template-columns: minmax(0, 1.1fr) minmax(0, 1fr) }
}
