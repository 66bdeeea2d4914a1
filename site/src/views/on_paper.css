.on-paper { display: flex; flex-wrap: wrap; align-items: start; gap: 0.7rem 2.2rem; padding-top: 0.9rem; border-top: 1px solid var(--line) }
.caption { flex-basis: 100% }

table { width: auto; margin: 0; border-collapse: collapse }
caption { padding: 0 0 0.3rem; color: #cfc8bb; font-size: 0.85rem; font-weight: 400; text-align: start; white-space: nowrap }
tr, tr:hover { background: none }
th, td { height: auto; padding: 0.1rem 0.45rem; border: 0; background: none; text-align: end; white-space: nowrap }
th { color: var(--muted-foreground); font-size: 0.85rem; font-weight: 400 }
tbody th { padding-inline-start: 0; text-align: start }
td { font: 1.1rem / 1.4 var(--mono) }

.is-carries td { color: var(--amber); font-size: 0.9rem }
.is-total > * { border-top: 1px solid var(--muted-foreground) }

.steps { display: grid; flex: 1 1 20rem; gap: 0.35rem; min-width: 0; color: #cfc8bb; line-height: 1.45 }
.carrying + .correcting { margin-top: 0.5rem }
.conclusion b { color: var(--right); font-family: var(--mono); font-weight: 600 }
