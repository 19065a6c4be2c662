#interview { border: 1px solid var(--border); border-radius: 12px; background: var(--card); scroll-margin-top: 1rem }

.question { display: grid; grid-template-columns: minmax(0, 1fr); gap: 1rem; padding: 1.1rem }
.question :global(h2) { outline: none; font-size: 1.25rem }
.question :global(hgroup p) { margin-top: 0.25rem }

#interview :global([role="tablist"]) { display: flex; gap: 0; padding-inline: 0.5rem }

#interview :global([role="tab"]) {
  flex: 1;
  flex-direction: column;
  gap: 0.2rem;
  height: auto;
  padding: 0.7rem 0 0.5rem;
  font-size: 0.8rem;
}

.mark {
  display: grid;
  place-items: center;
  width: 1.5rem;
  height: 1.5rem;
  border: 1.5px solid var(--input);
  border-radius: 5px;
  font-weight: 700;
}

.mark.done { border-color: var(--sign); background: var(--sign); color: var(--board) }

footer { display: flex; flex-wrap: wrap; justify-content: end; gap: 0.5rem }
footer p { flex-basis: 100%; margin: 0; font-size: 0.85rem }
