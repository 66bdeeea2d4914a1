.outcome { display: flex; flex-wrap: wrap; align-items: center; gap: 0.7rem }
.outcome > :global(svg) { width: 1.7rem; height: 1.7rem; color: var(--wrong) }
.outcome.right > :global(svg) { color: var(--right) }
.outcome p { flex: 1 1 14rem; font-size: 1.2rem }

b { color: var(--right); font-family: var(--mono); font-weight: 600; overflow-wrap: anywhere }
b.given { color: var(--wrong) }
.outcome > button { height: 2.75rem }
