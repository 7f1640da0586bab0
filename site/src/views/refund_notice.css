/* It floats over the foot of the window, so that nothing moves under her pointer when it comes. */
.refund-notice { position: fixed; inset: auto var(--gutter) 0.75rem; z-index: 5; display: grid; justify-items: center; pointer-events: none }

.notice {
  display: flex;
  align-items: center;
  gap: 0.625rem;
  padding: 0.625rem 0.75rem;
  border: 2px solid var(--warning);
  border-radius: 12px;
  background: color-mix(in srgb, var(--warning) 14%, var(--card));
  box-shadow: 0 4px 16px #0004;
  pointer-events: auto;
}

.notice > :global(svg) { flex: none; color: var(--warning) }
p { margin: 0; font-weight: 650; line-height: 1.3 }
span { white-space: nowrap }
button { flex: none }
