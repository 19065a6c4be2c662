.shelf { display: grid; gap: 0.75rem; padding: 1rem 1.1rem; border-radius: 12px; background: var(--muted) }
p, h2, ul { margin: 0 }
.shelf p { font-size: 0.875rem }
.buttons { display: grid; grid-template-columns: repeat(2, minmax(0, 1fr)); gap: 0.5rem }
.buttons :global(button) { border: 1px solid var(--border); background: var(--card) }
.buttons :global(button:hover:enabled) { border-color: var(--input) }
.remove { justify-self: end; color: var(--destructive) }

#unsaved { position: sticky; top: 0.5rem; z-index: 20; margin-bottom: -1.25rem }

@media print {
  #unsaved { display: none }
}
