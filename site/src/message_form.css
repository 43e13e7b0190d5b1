.heading { display: grid; grid-template-columns: 5rem 8.5rem 1fr 1fr; gap: 0.75rem }

label, input, select { min-width: 0; width: 100% }

textarea { min-height: 5.5rem; padding: 0.7rem 0.85rem; font-size: 1.15rem; line-height: 1.5 }

@container (width < 32rem) {
  .heading { grid-template-columns: 1fr 1fr }
}
