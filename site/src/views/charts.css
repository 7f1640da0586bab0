.panel { --axis-width: 3.5rem; container-type: inline-size }
.wait-chart { --axis-width: 2rem }

.yours { --series: light-dark(#0f8b80, #3cc9b8) }
.untouched { --series: light-dark(#d98a1f, #f0b355) }
.oldest_first { --series: light-dark(#948d84, #8b857d) }

.legend { display: flex; flex-wrap: wrap; gap: 0.25rem 1rem; margin: 0; padding: 0; list-style: none; font-size: 0.85rem }
.legend li { display: flex; align-items: center; gap: 0.375rem; margin: 0 }
.legend li::before { content: ""; width: 0.7rem; height: 0.7rem; border-radius: 2px; background: var(--series) }

.plot { position: relative; display: flex; height: 13rem; margin: 2rem 0 0 var(--axis-width) }
.labels { display: flex; margin: 0.375rem 0 0 var(--axis-width) }
.labels span { flex: 1 1 0; min-width: 0; text-align: center; white-space: nowrap }
.labels, .grid-line, .markdown, .bar { color: var(--muted-foreground); font-size: 0.75rem }

.grid-line { position: absolute; inset-inline: 0; border-top: 1px solid var(--border) }
.grid-line span { position: absolute; right: calc(100% + 0.5rem); translate: 0 -50%; white-space: nowrap }

.markdown {
  --shoe-width: 1.1rem;
  position: absolute;
  inset-block: -1.4rem 0;
  display: flex;
  align-items: start;
  gap: 2px;
  padding-left: 3px;
  border-left: 1px dashed var(--input);
  line-height: 1;
}

svg { position: absolute; inset: 0; width: 100%; height: 100%; overflow: visible }
polyline { fill: none; stroke: var(--series); stroke-width: 2.5; stroke-linejoin: round; vector-effect: non-scaling-stroke }

.band { position: relative; display: flex; flex: 1; align-items: end; justify-content: center; gap: 2px; padding-inline: 4px }
.late { background: color-mix(in srgb, var(--destructive) 8%, transparent) }
.bar { position: relative; flex: 0 1 1.6rem; border-radius: 3px 3px 0 0; background: var(--series) }
.bar span { position: absolute; bottom: 100%; left: 50%; translate: -50%; font-size: 0.7rem }

@container (width < 34rem) {
  .markdown { flex-direction: column; font-size: 0.6rem; padding-left: 1px }
  .bar span { writing-mode: vertical-rl; padding-bottom: 2px }
}
