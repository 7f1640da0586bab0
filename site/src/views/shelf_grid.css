.shelf { container-type: inline-size }
.shelf :global(table) { width: 100%; table-layout: fixed }
.shelf :global(:is(td, th)) { height: auto; padding: 2px; border: 0; background: none; box-shadow: none; text-align: center }
.shelf :global(:is(td, th):first-child) { width: 10.5rem; text-align: start }

.style { --shoe-width: 2.25rem; display: flex; align-items: center; gap: 0.5rem; line-height: 1.25 }
.style div { display: grid }
small { font-size: 0.75rem }
.style small { color: var(--muted-foreground) }

.size {
  display: grid;
  place-content: center;
  gap: 0;
  width: 100%;
  height: 2.5rem;
  padding: 0;
  border-radius: 6px;
  background: var(--muted);
  color: var(--muted-foreground);
  line-height: 1.15;
  text-align: center;
  white-space: nowrap;
}

.size b { font-weight: 500 }
.short { background: light-dark(#fdecc4, #45371a); color: var(--warning); b { font-weight: 700 } }
.sold-out { background: light-dark(#fbd9d5, #4d2421); color: var(--destructive) }
.size:hover { box-shadow: inset 0 0 0 1px var(--input) }
.size[aria-pressed=true] { box-shadow: inset 0 0 0 2px var(--foreground) }

/* Each style's name goes above its sizes, which leaves them room for "10 short". */
@container (width < 30rem) {
  .shelf :global(tr) { display: grid; grid-template-columns: repeat(6, minmax(0, 1fr)) }
  .shelf :global(:is(td, th)) { min-width: 0 }
  .shelf :global(:is(td, th):first-child) { grid-column: 1 / -1; width: auto }
  .shelf :global(thead th:first-child) { height: 0; padding: 0; overflow: hidden }
  .style { margin-top: 0.25rem; font-size: 0.8rem }
  .style div { display: flex; align-items: baseline; gap: 0.5rem }
  .style :global(.shoe) { display: none }
  small { font-size: 0.65rem }
}
