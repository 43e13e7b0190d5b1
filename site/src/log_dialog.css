.log { width: min(70rem, 100vw - 1rem); max-width: none }

.toolbar { align-items: start }
h2 { margin: 0 }

.text {
  display: -webkit-box;
  overflow: hidden;
  color: inherit;
  text-align: start;
  white-space: normal;
  overflow-wrap: anywhere;
  -webkit-box-orient: vertical;
  -webkit-line-clamp: 2;
}
