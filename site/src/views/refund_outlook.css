.outlook { container-type: inline-size }
.outlook > p { margin: 0.5rem 0 0 }

.settings { display: flex; flex-wrap: wrap; align-items: center; justify-content: space-between; gap: 0.5rem 1rem }

/* A browser drops a press on a label if it selects any of the words. */
.protection { user-select: none }

.margin { flex: 0 1 11.75rem; gap: 0; color: var(--muted-foreground); font-size: 0.85rem; font-weight: 400 }
.margin b { color: var(--foreground) }

/* There's room for three days of trucks, so that the panels below don't jump as they come and go. */
.deadlines { --row: 1.75rem; min-height: calc(10 * var(--row)); margin-top: 0.25rem }
.deadlines :global(table) { width: 100%; table-layout: fixed }
.deadlines :global(:is(td, th)) { min-width: 0; height: var(--row); padding: 0 0.5rem; white-space: nowrap }
.deadlines :global(:is(td, th):nth-child(1)) { width: 7.5rem }
.deadlines :global(:is(td, th):nth-child(2)) { width: 5rem; padding-right: 1.25rem }
.deadlines :global(tr:has(.tight)) { --row-background: var(--warning-soft) }

.spare { display: grid; grid-template: "standing badge gauge" / 8.5rem 3.25rem minmax(0, 1fr); align-items: center }
.standing { grid-area: standing }
.tight .standing { font-weight: 650 }
.badge { grid-area: badge; justify-self: start }
.gauge { grid-area: gauge; height: 0.5rem; overflow: hidden; border-radius: 4px; background: var(--border) }
.gauge div { height: 100%; background: var(--chart-1) }
.tight .gauge div { background: var(--warning) }

@container (width < 30rem) {
  .margin { flex-basis: 8rem }
  .deadlines { --row: 2.125rem; font-size: 0.8rem }
  .deadlines :global(table) { font-size: inherit }
  .deadlines :global(:is(td, th)) { padding-inline: 0.25rem }
  .deadlines :global(:is(td, th):nth-child(1)) { width: 5.75rem }
  .deadlines :global(:is(td, th):nth-child(2)) { width: 3.5rem; padding-right: 0.5rem }
  .spare { grid-template: "standing badge" "gauge gauge" / minmax(0, 1fr) auto; gap: 2px 0 }
  .badge { min-height: 0; height: 1rem; padding: 0 0.25rem; font-size: 0.7rem }
  .gauge { height: 4px }
}
