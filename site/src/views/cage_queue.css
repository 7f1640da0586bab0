.queue { container-type: inline-size }

/* Otherwise the browser would scroll after a cage that changes place. */
.queue, .sections { overflow-anchor: none }

ol, ul { margin: 0; padding: 0; list-style: none }
li { margin: 0 }

.legend { display: flex; flex-wrap: wrap; gap: 0.25rem 0.875rem; color: var(--muted-foreground); font-size: 0.85rem }
.legend li { display: flex; align-items: center; gap: 0.4rem }
.legend :global(.parcel) { zoom: 0.8 }

.search { display: flex; align-items: center; gap: 0.75rem; margin: 0.625rem 0 0; font-weight: 600 }

.sections { margin-inline: -0.5rem }
.section { margin-top: 0.625rem; padding: 0.4rem 0.5rem; border-radius: 8px }
.section-overdue { background: var(--destructive-soft); h3 { color: var(--destructive) } }
.section-picked { background: var(--selected); h3 { color: var(--primary-text) } }
.section-rushed { background: var(--warning-soft); h3 { color: var(--warning) } }
.section-held { background: var(--muted) }
.fold { width: 100%; margin-top: 0.375rem }

h3 { display: flex; flex-wrap: wrap; align-items: baseline; gap: 0 0.5rem; margin: 0 0 0.125rem; font-size: 0.9rem }
h3 small { font-size: 0.8rem; font-weight: 400; letter-spacing: 0 }

/* In one column, the whole queue would push the workers and the shelf out of reach. Its height
   is fixed, so that they don't move as it grows and shrinks. */
@media (width < 70rem) {
  .queue { display: flex; flex-direction: column; height: calc(65vh + 8rem) }
  .sections { position: relative; flex: 1; margin-top: 0.5rem; overflow-y: auto; border-block: 1px solid var(--border) }
}
