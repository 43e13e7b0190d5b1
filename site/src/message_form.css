.heading { display: grid; grid-template-columns: 5rem 8.5rem 1fr 1fr; gap: 0.75rem }
.deliver-to { grid-column: 1 / -1 }

/* It has a row to itself, just under the number. */
#number-warning { grid-area: 2 / 1 / auto / -1 }

#number-warning, #altered {
  display: flex;
  align-items: center;
  gap: 0.4rem;
  margin: -0.25rem 0 0;
  font-size: 0.875rem;
}

label, input, select { min-width: 0; width: 100% }

.count input { width: 5rem }
.copy { display: grid; grid-template-columns: minmax(0, 1fr); justify-items: end; gap: 0.5rem }

textarea { min-height: 5.5rem; padding: 0.7rem 0.85rem; font-size: 1.15rem; line-height: 1.5 }

@container (width < 32rem) {
  .heading { grid-template-columns: 1fr 1fr }
}
