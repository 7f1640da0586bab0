.floor { --names: 8.5rem; container-type: inline-size }

.stations, .benches { display: grid; grid-template-columns: repeat(3, minmax(0, 1fr)); margin-left: var(--names) }
.station, .bench { margin-inline: 2px; padding: 0.4rem 0.5rem; background: var(--secondary) }
.station { display: grid; line-height: 1.3; border-radius: 8px 8px 0 0 }
.bench { position: relative; border-radius: 0 0 8px 8px }
h3 { margin: 0; font-size: 0.9rem }
small { color: var(--muted-foreground); font-size: 0.78rem }
small.danger { color: var(--destructive); font-weight: 650 }
small.leaving { color: var(--foreground); font-weight: 650 }

.worker { display: grid; grid-template-columns: var(--names) minmax(0, 1fr); align-items: center }
.controls { display: grid; gap: 2px; padding: 0.3rem 0.375rem 0.3rem 0 }
label { display: flex; align-items: center; justify-content: space-between; gap: 0.25rem }
select, button { width: 6rem; min-height: 0; height: 1.6rem; padding-block: 0; font-size: 0.85rem }
select { padding-left: 0.5rem }
button { justify-self: end }

/* The stripes carry each station's column down behind the workers. */
.track {
  position: relative;
  align-self: stretch;
  min-height: 2.9rem;
  background: linear-gradient(90deg, transparent 2px, var(--secondary) 0 calc(100% - 2px), transparent 0) 0 / calc(100% / 3);
}

.token {
  position: absolute;
  inset-block: calc(50% - 1.45rem + 2px);
  display: flex;
  align-items: center;
  gap: 0.375rem;
  width: calc(100% / 3 - 12px);
  margin-left: 6px;
  padding-inline: 0.375rem;
  overflow: hidden;
  border: 1px solid var(--border);
  border-radius: 6px;
  background: var(--card);
  box-shadow: 0 1px 2px #0002;
  white-space: nowrap;
  transition: left 0.35s ease-in-out;
}

.token :global(.avatar) { width: 1.5rem; height: 1.5rem; font-size: 0.7rem }
.idle { border-style: dashed; background: none; box-shadow: none }
/* It cuts across the stripes, since packing is none of the stations. */
.away { display: grid; place-items: center; height: calc(2.9rem - 4px); margin: 2px; border: 1px dashed var(--muted-foreground); border-radius: 6px }
.away small { color: var(--foreground); font-size: 0.85rem }
.put-off p { margin: 0.5rem 0 0; font-size: 0.85rem }
.in-hand { --shoe-width: 1.25rem; display: grid; line-height: 1.25 }
.in-hand b { display: flex; align-items: center; gap: 0.25rem; font-size: 0.82rem }
.progress { position: absolute; bottom: 0; left: 0; height: 2px; background: var(--chart-1); transition: width 0.2s }

.pairs { --shoe-width: 1.2rem; display: flex; flex-wrap: wrap; align-content: start; gap: 2px; height: calc(3 * 0.725rem + 4px); overflow: hidden; line-height: 0 }
.not-short { --upper: light-dark(#b8a584, #6f6450); --sole: var(--upper); --stitching: transparent }

/* A card gives up its spacing, its avatar and then its shoe, to leave room for its words. */
@container (width < 42rem) {
  .token { gap: 0.25rem; padding-inline: 0.25rem }
}

@container (width < 38rem) {
  .token :global(.avatar) { display: none }
}

@container (width < 35rem) {
  .token { width: calc(100% / 3 - 4px); margin-left: 2px }
  .in-hand :global(.shoe) { display: none }
}

@container (width < 30rem) {
  .stations, .benches { margin-left: 0 }
  .worker { grid-template-columns: minmax(0, 1fr) }
  .controls { display: flex; gap: 0.5rem; padding: 0.25rem 0 }
  label b { width: 2rem }
  select, button { height: 1.9rem }
  .in-hand b { font-size: 0.78rem }
  .in-hand small { font-size: 0.65rem }
}
