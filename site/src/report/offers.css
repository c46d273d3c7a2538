.offers { display: grid; flex: none; gap: 6px; margin: 0; padding: 0; list-style: none }
li { display: flex; align-items: center; justify-content: space-between; gap: 10px; padding: 8px 10px; border-radius: 6px; background: var(--muted); font-size: 0.8125rem; overflow-wrap: anywhere }
button { flex: none }
