header { display: flex; flex-wrap: wrap; align-items: center; justify-content: space-between; gap: 1rem }
#score { margin-block: 0.2rem; color: var(--amber); font: 700 2.2rem / 1.2 var(--mono); letter-spacing: -0.04em }
#outlook { color: #cfc8bb }

section :global(tr:not(:hover)) { --row-background: var(--panel) }
section :global(thead th) { background: var(--panel) }

section :global(td), .status { white-space: normal }

/* A label always has its one line, but a count can be as long as was typed. */
.timecode { display: inline-block; min-width: 11.1ch; font-family: var(--mono); overflow-wrap: anywhere }

/* The columns close up, so that they fit at any width where the rows aren't cards. */
@container (width > 48rem) {
  section :global(table :is(th, td)) { padding-inline: 0.5rem }
}

/* A card this narrow has no room for a heading beside its entry. */
@container (width < 15rem) {
  section :global(td) { padding-inline-start: 0 }
  section :global(td::before) { float: none; margin-inline-start: 0 }
  section :global(.table-order) { display: grid; grid-template-columns: minmax(0, 1fr) }
}

.review { width: min(70rem, 100vw - 1rem); max-width: none; padding: 0; border: 0; border-radius: 14px }
