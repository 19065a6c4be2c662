#interview { border: 1px solid var(--border); border-radius: 12px; background: var(--card); scroll-margin-top: 1rem }

.question { display: grid; grid-template-columns: minmax(0, 1fr); gap: 1rem; padding: 1.1rem }
.question :global(h2) { font-size: 1.25rem }
.question :global(hgroup p) { margin-top: 0.25rem }
