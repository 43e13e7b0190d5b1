.receipt {
  display: grid;
  grid-template-columns: minmax(0, 1fr);
  gap: 0.75rem;
  padding-bottom: 1rem;
  border-bottom: 1px solid var(--radio-rule);
}

p { margin: 0; color: inherit }

#standing { display: flex; align-items: center; gap: 0.5rem; outline: 0 }
#standing.is-incomplete, #unreceived p { color: var(--wrong) }
#standing.is-received { color: var(--letter) }

/* A long message's groups scroll, so that they don't push the script out of sight. */
ul { margin: 0.25rem 0 0; padding: 0; list-style: none; overflow-wrap: anywhere }
@media screen { ul { max-height: 10rem; overflow-y: auto } }

@media print { .row { display: none } }
