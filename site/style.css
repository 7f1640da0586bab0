@import "stet/look";

@palette { color: #0f766e; gray: warm }

:root {
  scroll-padding-block: 4.5rem 6rem;
  --radius: 8px;
  --font-size: 14px;
  --page-width: 96rem;
  --gutter: clamp(0.75rem, 2vw, 1.5rem);
  --floor: light-dark(#f4f1ea, #141312);
}

body { background: var(--floor); font-variant-numeric: tabular-nums }

main {
  display: grid;
  grid-template-columns: minmax(0, 1fr);
  gap: 1rem;
  max-width: var(--page-width);
  margin-inline: auto;
  padding: 1rem var(--gutter) 6rem;
}

.panel {
  --background: var(--card);
  min-width: 0;
  padding: 1rem;
  border: 1px solid var(--border);
  border-radius: 12px;
  background: var(--card);

  > header {
    display: flex;
    flex-wrap: wrap;
    align-items: baseline;
    gap: 0.125rem 0.75rem;
    margin-bottom: 0.75rem;

    h2 { margin: 0; font-size: 1.1rem }
    p { margin: 0; color: var(--muted-foreground) }
  }
}

/* Each style of shoe has one color, wherever it's drawn. */
.style-sandal { --shoe: light-dark(#e0642a, #f58a54) }
.style-espadrille { --shoe: light-dark(#c2478f, #e87ab8) }
.style-sneaker { --shoe: light-dark(#2f7fd1, #6cb0f5) }
.style-runner { --shoe: light-dark(#3d9a45, #6cc773) }
.style-loafer { --shoe: light-dark(#7a5bd0, #ad94f2) }
.style-boot { --shoe: light-dark(#86542b, #cf9d6b) }

@media (prefers-reduced-motion: reduce) {
  * { transition: none !important; animation: none !important }
}
