header { display: flex; flex-wrap: wrap; align-items: center; justify-content: space-between; gap: 0.4rem; min-height: 1.5rem }
h2 { margin-top: -0.6rem }
button { height: 2.75rem; padding-inline: 1.25rem; font-size: 1rem }
