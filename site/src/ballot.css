.choices { display: grid; gap: .5rem }
.choice {
  display: flex; align-items: center; gap: .75rem; padding: .85rem 1rem; cursor: pointer; overflow-wrap: anywhere;
  border: 1px solid var(--input); border-radius: var(--radius); font-size: 1.05em;
}
.choice:hover { background: var(--muted) }
.choice:has(:checked) {
  border-color: var(--primary); box-shadow: 0 0 0 1px var(--primary);
  background: color-mix(in oklab, var(--primary) 7%, transparent);
}
.choice input { flex: none; margin: 0 }
button { min-height: 2.75rem; padding-inline: 1.5rem }
[role=status]:empty { display: none }
