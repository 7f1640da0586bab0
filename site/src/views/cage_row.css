.cage-row {
  display: grid;
  grid-template: "place name cage worth buttons" / 1.25rem 7.75rem minmax(0, 1fr) 4.75rem auto;
  flex: 1;
  align-items: center;
  gap: 0.25rem 0.5rem;
  min-width: 0;
  padding-block: 0.3rem;
}

.place { grid-area: place; color: var(--muted-foreground); font-size: 0.8rem; text-align: end }
.name { grid-area: name; display: grid; justify-items: start; line-height: 1.3 }
.worth { grid-area: worth; display: grid; justify-items: end; line-height: 1.3 }
.buttons { grid-area: buttons; display: flex; gap: 2px }
.buttons [aria-pressed=true] { background: var(--primary); color: var(--primary-foreground) }
.value { font-size: 1.05rem }
small { font-size: 0.8rem; white-space: nowrap }
.source { color: var(--muted-foreground); white-space: normal }
.danger { font-weight: 650 }

/* A roll cage has wire sides, a heavy base and two wheels. */
.wire-cage {
  --wire: light-dark(#97a1a6, #667075);
  position: relative;
  grid-area: cage;
  display: flex;
  gap: 2px;
  justify-self: start;
  max-width: 100%;
  margin-bottom: 6px;
  padding: 5px 3px 1px;
  border: solid var(--wire);
  border-width: 0 2px 3px;
  border-radius: 0 0 3px 3px;
  background:
    repeating-linear-gradient(90deg, transparent 0 7px, color-mix(in srgb, var(--wire) 45%, transparent) 7px 8px),
    linear-gradient(transparent 2px, var(--wire) 2px 3px, transparent 3px);

  &::before, &::after {
    content: "";
    position: absolute;
    bottom: -9px;
    width: 7px;
    height: 7px;
    border-radius: 50%;
    background: light-dark(#4b5256, #99a3a8);
  }

  &::before { left: 5px }
  &::after { right: 5px }
}

@container (width < 35rem) {
  .cage-row { grid-template: "place name worth buttons" ". cage cage cage" / 1.25rem minmax(0, 1fr) auto auto }
}

@container (width < 26rem) {
  .cage-row { grid-template-areas: "place name worth buttons" "cage cage cage cage" }
}
