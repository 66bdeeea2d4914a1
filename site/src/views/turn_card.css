header { display: flex; flex-wrap: wrap; align-items: center; gap: 0.5rem 0.8rem; min-height: 1.5rem }
h2 { margin-top: -0.4rem }

.reason { background: #3d2e10; color: var(--amber) }

.marks { display: flex; flex: 0 1 19rem; gap: 3px; margin-inline-start: auto }
.marks i { display: grid; flex: 1; place-items: center; height: 1.1rem; border-radius: 3px; background: var(--line); color: var(--well) }
.marks :global(svg) { width: 0.8rem; height: 0.8rem; stroke-width: 3.5 }
.marks .now { background: none; box-shadow: inset 0 0 0 2px var(--amber) }
.marks .hit { background: var(--right) }
.marks .miss { background: var(--wrong) }

@media (width < 560px) {
  .marks { flex-basis: 100% }
}
