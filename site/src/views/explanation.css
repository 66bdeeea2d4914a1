.why { max-width: 62rem; color: #cfc8bb; line-height: 1.5 }
.why:empty { display: none }
.why strong { color: var(--foreground) }

.whole-frames {
  display: flex;
  flex-wrap: wrap;
  align-items: baseline;
  gap: 0.4rem 1rem;
  padding-top: 0.9rem;
  border-top: 1px solid var(--line);
}

ol { display: flex; flex-wrap: wrap; gap: 0.4rem; margin: 0; padding: 0; list-style: none }
li { margin: 0; padding: 0.15rem 0.55rem; border-radius: 6px; background: var(--well); font: 0.82rem / 1.6 var(--mono) }
