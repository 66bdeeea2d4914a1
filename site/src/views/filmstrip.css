ol {
  position: relative;
  display: grid;
  margin: 0 calc(-1 * var(--inset));
  padding: 0;
  overflow: hidden;
  list-style: none;
  cursor: grab;
  user-select: none;
  touch-action: pan-y;
}

ol.held { cursor: grabbing }

/* Every frame starts in the middle, and is moved out by its distance from the seam. Its width is
   fixed, so the words that have to fit under it don't follow the browser's font. */
li {
  position: relative;
  grid-area: 1 / 1;
  width: var(--frame-width);
  margin: 0 0 0 50%;
  translate: calc(var(--offset) * 100%);
  font-size: 16px;
}

@media (prefers-reduced-motion: no-preference) {
  li { transition: translate 0.18s ease-out }
}

.stock {
  position: relative;
  padding: 20px 5px 18px;
  background:
    var(--holes) 0 6px / 28px 8px repeat-x,
    var(--holes) 0 calc(100% - 6px) / 28px 8px repeat-x,
    #000;

  --holes: linear-gradient(90deg, transparent 8px, #4a453e 8px 20px, transparent 20px);
}

.stock:not(.lit) .picture { filter: grayscale(1) brightness(0.42) }

.label { margin: 3px 0 0; color: #b9b2a6; font: 0.85em / 1.3 var(--mono); text-align: center }
.label b { color: #fff }

.skipped {
  position: absolute;
  z-index: 2;
  bottom: 44px;
  left: 0;
  width: 4.1rem;
  margin: 0;
  padding: 0.15rem 0.2rem;
  translate: -50%;
  border: 1px dashed var(--amber);
  border-radius: 6px;
  background: #000;
  color: var(--amber);
  font-size: 0.68rem;
  line-height: 1.25;
  text-align: center;
}

.skipped s { font: 0.72rem var(--mono) }

.transport { display: flex; flex-wrap: wrap; align-items: center; gap: 0.4rem; margin-top: 0.5rem }
.transport input { flex: 1 1 11rem; width: auto; min-width: 0 }
.jumps { display: flex; flex-wrap: wrap; justify-content: center; gap: 0.4rem; margin-inline: auto }

@media (width < 560px) {
  .jumps :global(button) { padding-inline: 0.5rem; font-size: 0.8rem }
}
