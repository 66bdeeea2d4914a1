button { height: 2.75rem; padding-inline: 1.25rem; font-size: 1rem }

@media (width < 560px) {
  button { flex-grow: 1 }
}
