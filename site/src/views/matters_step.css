.entry { padding-block: 0.65rem }
.add { border: 1px dashed var(--input); background: none }
.add:hover { background: var(--muted) }
.remove { justify-self: end; color: var(--destructive) }
.alert { margin: 0; font-size: 0.85rem }

.ticks { display: grid; grid-template-columns: minmax(0, 1fr); gap: 0.3rem }
.ticks label { display: flex; align-items: center; gap: 0.5rem; margin: 0; font-weight: 400 }
.ticks .still { flex: none; width: 2.1rem }
.ticks .name { flex: 1; min-width: 0; overflow-wrap: anywhere }
.ticks small { font-size: 0.72rem; white-space: nowrap }

.shared { display: flex; gap: 0.5rem; margin: 0; font-size: 0.85rem; overflow-wrap: anywhere }
.shared :global(svg) { flex: none; margin-top: 0.15rem }

.offer { display: grid; min-width: 0; padding-block: 0.3rem; overflow-wrap: anywhere }
.offer b { font-weight: 600 }
.offer small { display: -webkit-box; overflow: hidden; color: var(--muted-foreground); -webkit-box-orient: vertical; -webkit-line-clamp: 2 }
