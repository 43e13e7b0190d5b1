.log { width: min(70rem, 100vw - 1rem); max-width: none }

.toolbar { align-items: start }
h2 { margin: 0 }

.text {
  display: -webkit-box;
  overflow: hidden;
  color: inherit;
  text-align: start;
  white-space: normal;
  overflow-wrap: anywhere;
  -webkit-box-orient: vertical;
  -webkit-line-clamp: 2;
}

/* These wrap, so that they can't push Status and Delete out of view. */
.log :global(.started) { min-width: 6.5rem; white-space: normal }
.log :global(.station) { min-width: 5.5rem; white-space: normal; overflow-wrap: anywhere }

/* Ten columns don't fit on a tablet. In a narrow dialog, the table turns its rows into cards. */
@media screen and (width < 60rem) {
  .log { width: min(40rem, 100vw - 1rem) }
}

@media (width >= 60rem) {
  .log :global(:is(th, td)) { padding-inline: 0.5rem }
}
