ul { margin: 0.2rem 0 0; padding: 0; list-style: none }

li {
  display: flex;
  align-items: center;
  gap: 0.75rem;
  min-height: 2.75rem;
  margin: 0;
  padding-block: 0.35rem;
}

li + li { border-top: 1px solid var(--rule) }
li p { flex: 1; margin: 0; overflow-wrap: anywhere }

mark { font: 700 0.95rem var(--mono) }
