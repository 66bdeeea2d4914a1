form { display: grid; gap: 0.45rem; max-width: none }
p { font-size: 0.85rem }

.entry { display: flex; flex-wrap: wrap; gap: 0.6rem }
.entry > * { height: 3.4rem }

input {
  flex: 1 1 14rem;
  width: auto;
  min-width: 0;
  padding-inline: 1rem;
  background: var(--well);
  color: var(--amber);
  font: 500 1.7rem var(--mono);
}

input::placeholder { color: #6f6a62 }
button { padding-inline: 1.5rem; font-size: 1rem }

@media (width < 560px) {
  input { flex-basis: 100% }
  button { flex: 1 }
}
