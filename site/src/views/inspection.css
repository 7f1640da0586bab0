ul { margin: 0; padding: 0; list-style: none }
li, dd { margin: 0 }
small { color: var(--muted-foreground); font-size: 0.78rem }

.trust { display: grid; grid-template-columns: repeat(3, minmax(0, 1fr)); gap: 1rem; margin: 0 0 0.625rem }
.trust > div { display: flex; flex-wrap: wrap; align-content: space-between; justify-content: space-between; gap: 0.125rem 0.5rem; font-size: 0.85rem }
dt { color: var(--foreground); font-weight: 600 }
.meter { width: 100%; height: 5px; border-radius: 3px; background: var(--accent) }
.meter div { height: 100%; border-radius: inherit; background: var(--chart-1); transition: width 0.3s }

.surprises li { display: flex; flex-wrap: wrap; align-items: center; gap: 0 0.5rem; padding-block: 0.3rem; border-top: 1px solid var(--border) }
.found { --shoe-width: 1.5rem; display: flex; width: 3rem }
.story { flex: 1 1 14rem; font-size: 0.9rem }

.rack-shelf {
  --shoe-width: 1.6rem;
  display: grid;
  grid-template-columns: 4.5rem minmax(0, 1fr);
  align-items: center;
  min-height: 2.9rem;
  padding-block: 0.2rem;
  border-bottom: 3px solid light-dark(#d9c9a6, #4d4435);

  h3, p { margin: 0; font-size: 0.85rem }
  ul { display: flex; flex-wrap: wrap; gap: 2px }
}

.stray { display: grid; justify-items: center; padding: 2px 1px 0; color: var(--muted-foreground); font-size: 0.68rem; line-height: 1.3 }

/* An outline takes no room, and is still drawn when the device forces its own colors. */
.marked { outline: 1.5px solid; outline-offset: -1px; border-radius: 4px; color: var(--foreground); font-weight: 700 }
