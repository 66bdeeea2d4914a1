.slate {
  display: flex;
  flex-wrap: wrap;
  gap: 1px;
  margin: 0;
  overflow: hidden;
  border: 1px solid var(--line);
  border-radius: 10px;
  background: var(--line);
}

.slate > div {
  flex: 1 1 calc(50% - 1px);
  padding: 0.7rem 1rem 0.8rem;
  background: var(--well);
}

/* A lone figure takes the whole top row. */
.slate > .figure:first-child:has(+ .term) { flex-basis: 100% }

dt {
  color: var(--muted-foreground);
  font: var(--caption);
  letter-spacing: 0.09em;
  text-transform: uppercase;
}

dd { margin: 0.15rem 0 0 }

.figure dd { font: 500 clamp(1.1rem, 5.4vw, 1.85rem) / 1.25 var(--mono) }

.slot { display: block; font: 600 0.95rem / 1.4 var(--font-sans) }

.term dd { font-size: 1.05rem; font-weight: 600; text-wrap: balance }
.term b { display: inline-block; font-weight: inherit; text-transform: capitalize }
.term small { display: block; color: var(--muted-foreground); font-size: 0.82rem; font-weight: 400 }

.length-note { color: var(--muted-foreground); font-size: 0.88rem }

.still { display: none }

@media (width >= 760px) {
  .figure:has(.still) { position: relative; padding-left: 7.2rem }
  .still { display: block; position: absolute; top: 50%; left: 0.9rem; width: 5.4rem; translate: 0 -50% }
}

/* One row, if the panel has room for it at the browser's font size. What doesn't fit still wraps. */
@container (width >= 64rem) {
  .slate > div, .slate > .figure:first-child:has(+ .term) { flex: 1 1 auto }
  .slate > .ending { flex: 4 1 8rem }
}

@media (width < 560px) {
  .slate > div { padding-inline: 0.7rem }
  .term dd { font-size: 0.95rem }
}
