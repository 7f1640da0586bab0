.cage-sheet { width: min(34rem, 100vw); max-width: none }
header { display: flex; align-items: start; justify-content: space-between; gap: 1rem }
.cage-sheet :global(td) { padding-block: 0.3rem }
.label :global(.parcel) { flex: none }
.label { display: flex; align-items: center; gap: 0.5rem; font-weight: 600 }

.sum { display: grid; grid-template-columns: 1fr auto; gap: 0.375rem 0; margin: 0 }
dd { margin: 0; text-align: end }
.total { padding-top: 0.375rem; border-top: 1px solid var(--border); color: var(--foreground); font-size: 1.1rem; font-weight: 700 }

@media (width < 30rem) {
  .label { flex-direction: column; align-items: start; gap: 0; font-size: 0.8rem }
}
