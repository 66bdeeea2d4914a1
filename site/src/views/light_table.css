form { display: flex; flex-flow: row wrap; align-items: end; gap: 0.6rem; max-width: none }
label { flex: 0 1 14rem }
form > button { align-self: end }
input { font-family: var(--mono) }
.note { flex: 1 1 16rem; padding-bottom: 0.4rem; color: var(--amber); font-size: 0.9rem }

.rules { color: #cfc8bb; line-height: 1.5 }

.count { padding-block: 0.2rem; border-radius: 0 0 6px 6px; color: var(--muted-foreground); font: 0.82em / 1.4 var(--mono); text-align: center }
.count.chosen { background: var(--amber); color: var(--well); font-weight: 700 }

.readout { display: flex; flex-wrap: wrap; gap: 0.6rem; margin: 0 }
.readout div { flex: 1 1 15rem; padding: 0.7rem 1rem; border-radius: 10px; background: var(--well) }
.readout dd { margin: 0; font: 500 1.6rem / 1.4 var(--mono) }

@media (width < 560px) {
  label { flex-grow: 1 }
}
