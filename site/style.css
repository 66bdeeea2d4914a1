@import "stet/look";

@palette { color: #ffb224; gray: warm }

/* The page is always dark, like the edit suites that timecode comes from. */
:root {
  --amber: #ffc250;
  --right: #63dfa0;
  --wrong: #ff8a7e;
  --room: #131211;
  --panel: #1e1c1a;
  --well: #100f0e;
  --line: #38342f;
  --mono: ui-monospace, "SF Mono", "Cascadia Mono", Menlo, Consolas, "Liberation Mono", monospace;
  --caption: 600 0.72rem / 1.4 var(--font-sans);
  --font-size: 16px;
}

body { background: var(--room) }
:where(.suite) :is(p, h2, h3) { margin: 0 }

.suite {
  display: grid;
  grid-template-columns: minmax(0, 1fr);
  gap: 1.25rem;
  max-width: 74rem;
  margin-inline: auto;
  padding: 1.4rem clamp(0.6rem, 3vw, 2rem) 3rem;
  background: none;
}

.masthead { display: flex; flex-wrap: wrap; align-items: end; justify-content: space-between; gap: 0.75rem 2rem }
.masthead h1 { color: var(--amber); font: 700 1.6rem / 1.2 var(--mono); letter-spacing: -0.03em }
.masthead p { color: var(--muted-foreground); font-size: 0.92rem }

.panel {
  container-type: inline-size;
  display: grid;
  grid-template-columns: minmax(0, 1fr);
  gap: 1rem;
  padding: 1.25rem var(--inset);
  overflow: hidden;
  border: 1px solid var(--line);
  border-radius: 14px;
  background: var(--panel);

  --inset: clamp(0.8rem, 3vw, 1.6rem);
}

.panel h2 { font-size: clamp(1.2rem, 3.4vw, 1.55rem); line-height: 1.25 }

/* The striped stick of a clapperboard. */
.clapper::before {
  content: "";
  height: 0.9rem;
  margin: -1.25rem calc(-1 * var(--inset)) 0;
  background: repeating-linear-gradient(120deg, #e9e3d6 0 2rem, var(--well) 2rem 4rem);
}

.caption {
  color: var(--muted-foreground);
  font: var(--caption);
  letter-spacing: 0.09em;
  text-transform: uppercase;
}

.sections { display: grid; grid-template-columns: minmax(0, 1fr); gap: 1.25rem }
.sections[hidden] { display: none }

/* The button that leads to the next question or round. */
.lead-on { height: 2.75rem; padding-inline: 1.25rem; font-size: 1rem }

@media (width < 560px) {
  .lead-on { flex-grow: 1 }
}
