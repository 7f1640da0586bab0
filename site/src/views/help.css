.help { width: min(38rem, 100vw - 2rem); max-width: none }
header { display: flex; align-items: center; justify-content: space-between }
h2, p, ol { margin-block: 0 }
h3 { margin: 1rem 0 0.25rem; font-size: 1rem }
header + p, ol + :global(dl) { margin-top: 1rem }
