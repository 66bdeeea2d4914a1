.headroom { height: 1.7rem }

.seam {
  position: absolute;
  z-index: 1;
  inset: 0 auto 0 -1px;
  width: 2px;
  background: var(--tone);

  --tone: var(--amber);
}

.seam.strayed { --tone: var(--wrong) }

.seam span {
  position: absolute;
  padding: 0.1rem 0.6rem;
  translate: -50%;
  border-radius: 1rem;
  background: var(--tone);
  color: #1b0f0d;
  font-size: 0.78rem;
  font-weight: 700;
  white-space: nowrap;
}

.flag {
  position: absolute;
  top: calc(1.7rem + 3px);
  left: 50%;
  padding: 0 0.55rem;
  translate: -50%;
  border-radius: 3px;
  background: #f1ece1;
  color: #131211;
  font: var(--caption);
  letter-spacing: 0.06em;
  text-transform: uppercase;
}

.flag-answer { background: var(--right) }

/* The height is fixed, so that the controls stay put as frames come and go. */
.notes { display: flex; flex-direction: column; gap: 4px; height: 4.4rem; padding: 4px 4px 0; text-align: center }
.notes.tall { height: 6.4rem }

.tally { border-top: 3px solid var(--amber); margin-inline: -4px; color: var(--amber); font: 600 0.85em / 1.5 var(--mono) }

.reading {
  margin-top: auto;
  padding: 0.15rem 0;
  border-radius: 6px;
  background: #2b2825;
  color: #cfc8bb;
  font: 0.82em / 1.25 var(--mono);
}

.reading small { display: block; color: inherit; font: var(--caption); font-size: 0.62rem; letter-spacing: 0.09em; text-transform: uppercase }
.reading.astray { background: #4a1e1a; color: #ffb4ab }
.reading.stop { box-shadow: inset 0 0 0 2px var(--wrong) }

/* A count such as "−2h 44m 30s 10f" has to fit under one frame. */
.long .tally { font-size: 0.75em; line-height: 1.7; white-space: nowrap; word-spacing: -0.2em }
.long .reading { font-size: 0.78em; white-space: nowrap; word-spacing: -0.25em }

.frames { display: block; font: 11.5px / 1.2 var(--mono); word-spacing: -0.2em }
.tally + .frames { margin-top: -4px; color: var(--amber) }
