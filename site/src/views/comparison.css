.comparison { display: grid; grid-template-columns: repeat(2, minmax(0, 1fr)); gap: 0.75rem }
.comparison :global(td) { height: auto; padding-block: 0.4rem }
.comparison :global(th), .comparison :global(th *) { white-space: normal }
.measures { container-type: inline-size }

.verdict { grid-column: 1 / -1; display: grid; gap: 0.25rem; background: var(--selected); border-color: transparent }
.verdict small { color: var(--primary-text); font-weight: 650 }
.verdict h2 { margin: 0; font-size: 1.5rem }
.verdict .row { margin-top: 0.375rem }
.verdict p { margin: 0; max-width: none }

@container (width < 28rem) {
  .comparison :global(table) { table-layout: fixed; width: 100%; font-size: 0.8rem }
  .comparison :global(:is(th, td)) { min-width: 0; padding-inline: 0.125rem }
}

@media (width < 60rem) {
  .comparison { grid-template-columns: minmax(0, 1fr) }
  .verdict h2 { font-size: 1.2rem }
}
