header { display: flex; flex-wrap: wrap; align-items: baseline; gap: 0.1rem 0.9rem; margin-bottom: 0.5rem }
header p { flex: 1 1 14rem; color: var(--muted-foreground); font-size: 0.85rem }

ul {
  display: grid;
  grid-template-columns: repeat(auto-fit, minmax(10.5rem, 1fr));
  gap: 0.6rem;
  margin: 0;
  padding: 0;
  list-style: none;
}

li {
  display: flex;
  flex-direction: column;
  margin: 0;
  padding: 0.8rem 0.9rem;
  border: 1px solid var(--line);
  border-radius: 12px;
  background: var(--panel);

  --tone: var(--amber);
}

li.is-untried { --tone: var(--muted-foreground) }
li.is-solid { --tone: var(--right) }
li.is-trouble { border-color: #8f453c; background: #281a18; --tone: var(--wrong) }

h3 { font-size: 0.98rem }
.gist { flex: 1; color: var(--muted-foreground); font-size: 0.8rem }

.streak { display: flex; gap: 3px; margin-block: 0.7rem 0.45rem }
.streak i { flex: 1; height: 5px; border-radius: 3px; background: #ffffff1c }
.streak .earned { background: var(--tone) }

.record { display: flex; flex-wrap: wrap; justify-content: space-between; column-gap: 0.5rem; font-size: 0.8rem }
.record b { color: var(--tone); font-weight: 600 }
.record span { color: var(--muted-foreground) }

.programmes { margin-top: 0.6rem; color: var(--muted-foreground); font-size: 0.85rem }
.programmes b { color: var(--foreground); font-weight: 600; white-space: nowrap }
