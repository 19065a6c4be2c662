.entry { padding-block: 0.65rem }
.add { border: 1px dashed var(--input); background: none }
.add:hover { background: var(--muted) }
.remove { justify-self: end; color: var(--destructive) }
.alert { margin: 0; font-size: 0.85rem }

.ticks { display: grid; grid-template-columns: minmax(0, 1fr); gap: 0.3rem }
.ticks label { display: flex; align-items: center; gap: 0.5rem; margin: 0; font-weight: 400 }
.ticks .still { flex: none; width: 2.1rem }
.ticks .name { flex: 1; min-width: 0; overflow-wrap: anywhere }
.ticks small { font-size: 0.72rem; white-space: nowrap }
