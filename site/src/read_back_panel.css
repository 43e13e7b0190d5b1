textarea {
  min-height: 5rem;
  padding: 0.7rem 0.85rem;
  background: #0c1716;
  font-size: 1.05rem;
  line-height: 1.5;
}

#verdict {
  display: flex;
  align-items: center;
  gap: 0.5rem;
  margin: 0;
  color: var(--wrong);
  font-size: 1rem;
  font-weight: 600;
}

#verdict.confirmed { color: var(--letter) }

/* It stays on the page while it's empty, so that screen readers announce its first words. */
#verdict:empty { position: absolute }

ul { margin: 0; padding: 0; list-style: none; overflow-wrap: anywhere }

#doubts { font: 1rem / 1.5 var(--mono) }

#comparison {
  margin: 0;
  padding-bottom: 1rem;
  border-bottom: 1px solid var(--radio-rule);
  font: 1rem / 1.9 var(--mono);
  overflow-wrap: anywhere;
}

del, ins { padding: 0.15em 0.35em; border-radius: 4px; font-weight: 700 }
del { background: #4d211e; color: var(--wrong) }
ins { background: var(--letter); color: var(--radio); text-decoration: none }
