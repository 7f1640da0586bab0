.top-bar {
  position: sticky;
  top: 0;
  z-index: 5;
  display: flex;
  flex-wrap: wrap;
  align-items: center;
  justify-content: space-between;
  gap: 0.5rem 1.5rem;
  padding: 0.625rem max(var(--gutter), (100% - var(--page-width)) / 2 + var(--gutter));
  background: #1f2a2a;
  color: var(--foreground);
}

h1 { display: flex; align-items: center; gap: 0.625rem; margin: 0; font-size: 1.15rem }
.controls { display: flex; flex-wrap: wrap; align-items: center; gap: 0.5rem }
time { min-width: 7.5rem; font-size: 1.1rem; font-weight: 650 }
.play { min-width: 5.75rem }

/* On a phone the title scrolls away, and the buttons' words are left to screen readers. */
@media (width < 42rem) {
  .top-bar { top: -2rem }
  h1 { height: 1.5rem; font-size: 1rem }
  .controls { width: 100%; gap: 0.125rem }
  .controls > button { min-width: 0; padding-inline: 0.6rem }
  .segmented button { min-width: 0; padding-inline: 0.45rem }
  time { flex: 1; min-width: 0; font-size: 0.95rem; white-space: nowrap }
  .words { position: absolute; width: 1px; height: 1px; overflow: hidden; clip-path: inset(50%) }
}
