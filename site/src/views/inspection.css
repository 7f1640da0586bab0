ul { margin: 0; padding: 0; list-style: none }
li, dd { margin: 0 }
small { color: var(--muted-foreground); font-size: 0.78rem }

.trust { display: grid; grid-template-columns: repeat(3, minmax(0, 1fr)); gap: 1rem; margin: 0 0 0.625rem }
.trust > div { display: flex; flex-wrap: wrap; align-content: space-between; justify-content: space-between; gap: 0.125rem 0.5rem; font-size: 0.85rem }
dt { color: var(--foreground); font-weight: 600 }
.meter { width: 100%; height: 5px; border-radius: 3px; background: var(--accent) }
.meter div { height: 100%; border-radius: inherit; background: var(--chart-1); transition: width 0.3s }

.surprises li { display: flex; flex-wrap: wrap; align-items: center; gap: 0 0.5rem; padding-block: 0.3rem; border-top: 1px solid var(--border) }
.found { --shoe-width: 1.5rem; display: flex; width: 3rem }
.story { flex: 1 1 14rem; font-size: 0.9rem }

.rack-shelf {
  --shoe-width: 1.6rem;
  display: flex;
  flex-wrap: wrap;
  gap: 0 0.25rem;
  min-height: 2.3rem;
  padding-top: 0.25rem;
  border-bottom: 3px solid light-dark(#d9c9a6, #4d4435);
}

.rack-shelf li { display: grid; justify-items: center; color: var(--muted-foreground); font-size: 0.68rem; line-height: 1.3 }
