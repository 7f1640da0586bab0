.timeline {
  display: grid;
  grid-template-columns: repeat(10, minmax(0, 1fr));
  gap: 3px;
  margin: 0;
  padding: 0;
  list-style: none;
  font-size: 0.8rem;
}

li { display: flex; flex-wrap: wrap; align-content: start; align-items: center; gap: 0.25rem 0.4rem; margin: 0 }
b { color: var(--muted-foreground); font-weight: 500 }
.today b { color: var(--foreground); font-weight: 700 }

.track { width: 100%; height: 6px; overflow: hidden; border-radius: 3px; background: var(--accent) }
.track div { height: 100%; background: var(--chart-1) }

.event { --shoe-width: 1.25rem; display: inline-flex; align-items: center; gap: 0.125rem; font-weight: 600 }

@media (width < 90rem) {
  li + li .word { display: none }
}

@media (width < 50rem) {
  .word { display: none }
  li { flex-direction: column; flex-wrap: nowrap; gap: 0.125rem; font-size: 0.68rem }
  .event { flex-direction: column; gap: 0 }
}
