.tab-row { display: flex; flex-wrap: wrap; align-items: center; gap: 0.25rem }
.hint { flex: 1; max-width: none; margin: 0; text-align: center }
.end { margin-left: auto }
.screen { margin: 0; padding: 0 }

.console {
  display: grid;
  grid-template-columns: minmax(0, 1.1fr) minmax(0, 1fr);
  align-items: start;
  gap: 0.75rem;
}

.beside { display: grid; grid-template-columns: minmax(0, 1fr); gap: 0.75rem }

/* A browser scrolls to keep still something that's in view. Rows come and go and change places, so
   that may be a whole panel, but nothing inside one. */
.beside > :global(* > *) { overflow-anchor: none }

@media (width < 80rem) {
  .hint { order: 1; flex-basis: 100%; text-align: start }
}

@media (width < 70rem) {
  .console { grid-template-columns: minmax(0, 1fr) }
}
