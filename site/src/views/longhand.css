.longhand { display: flex; flex-wrap: wrap; align-items: start; gap: 0.7rem 2.2rem; padding-top: 0.9rem; border-top: 1px solid var(--line) }
.caption { flex-basis: 100% }

/* The columns have to stay in line, so they shrink to fit a narrow panel. */
table { width: auto; margin: 0; border-collapse: collapse; font-size: var(--size); --size: min(1rem, 5.6cqi) }
caption { padding: 0 0 0.3rem; color: #cfc8bb; font-size: 0.85em; font-weight: 400; text-align: start; white-space: nowrap }
tr, tr:hover { background: none }
th, td { height: auto; padding: 0.1rem calc(0.45 * var(--size)); border: 0; background: none; text-align: end; white-space: nowrap }
th { color: var(--muted-foreground); font-size: 0.85em; font-weight: 400 }
tbody th { padding-inline-start: 0; text-align: start }
td { font: 1.1em / 1.4 var(--mono) }

.is-carries td { color: var(--amber); font-size: 0.9em }
.is-total > * { border-top: 1px solid var(--muted-foreground) }

.steps { display: grid; flex: 1 1 20rem; gap: 0.35rem; min-width: 0; color: #cfc8bb; line-height: 1.45 }
.carrying + .correcting { margin-top: 0.5rem }
.conclusion b { color: var(--right); font-family: var(--mono); font-weight: 600 }
