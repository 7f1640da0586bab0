.figures { display: grid; grid-template-columns: repeat(4, minmax(0, 1fr)); gap: 0.75rem; margin: 0 }
.panel { padding: 0.625rem 1rem }
dt, .versus { color: var(--muted-foreground); font-size: 0.85rem; font-weight: 400 }
dd { margin: 0 }
.figure { font-size: 1.6rem; font-weight: 700; line-height: 1.25; letter-spacing: -0.02em }

@media (width < 50rem) {
  .figures { grid-template-columns: repeat(2, minmax(0, 1fr)); gap: 0.5rem }
  .panel { padding: 0.5rem 0.75rem }
  .figure { font-size: 1.3rem }
  .versus { min-height: 2lh; line-height: 1.25 }
  .versus b { display: block }
}
