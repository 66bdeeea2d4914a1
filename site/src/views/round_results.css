header { display: flex; flex-wrap: wrap; align-items: center; justify-content: space-between; gap: 1rem }
#score { margin-block: 0.2rem; color: var(--amber); font: 700 2.2rem / 1.2 var(--mono); letter-spacing: -0.04em }
#outlook { color: #cfc8bb }

section :global(tr:not(:hover)) { --row-background: var(--panel) }
section :global(thead th) { background: var(--panel) }

.timecode { font-family: var(--mono) }

.review { width: min(70rem, 100vw - 1rem); max-width: none; padding: 0; border: 0; border-radius: 14px }
