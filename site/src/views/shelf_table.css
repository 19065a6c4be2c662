#shelf { margin-bottom: -1.25rem }

/* A field can change the figures in the middle of a click below, so they mustn't change the height. */
header { display: grid; grid-template-columns: minmax(0, 1fr) auto; align-items: center; gap: 0.75rem 2rem }
dl { grid-column: 1 / -1; order: 1 }

@media (width >= 80rem) {
  header { grid-template-columns: minmax(0, 1fr) auto auto }
  dl { grid-column: auto; order: 0 }
}

@media (width < 42rem) {
  header { grid-template-columns: minmax(0, 1fr) }
  #shelf dl { display: grid; grid-template-columns: repeat(3, auto); column-gap: 0.75rem; order: 0 }
  dl div:nth-child(5) { grid-column: span 2 }
}

h2 { font-size: 1.35rem; line-height: 1.2 }
hgroup p { margin: 0; font-size: 0.875rem }
.tools { display: flex; flex-wrap: wrap; align-items: center; gap: 0.5rem }

#shelf :global(tr:not(:hover)) { --row-background: var(--board) }
#shelf :global(thead th) { background: var(--board) }
#shelf :global(tbody tr:has([aria-current])) { --row-background: #1b2029 }

.title { display: grid; grid-template: auto 1rem / minmax(0, 1fr) auto; align-items: center; justify-items: start }
.unfinished { order: 1; min-height: 0; height: 1rem; margin-left: 0.5rem; padding-block: 0; font-size: 0.7rem; line-height: 1 }
.name { grid-column: 1 / -1; min-width: 0; font-weight: 600; text-align: left; white-space: normal; overflow-wrap: anywhere }
.name[aria-current] { color: var(--sign) }

.shares { display: flex; width: 100%; gap: 2px; height: 4px }
.shares span { min-width: 4px; border-radius: 2px; background: var(--tone-fill) }

.figure { font-family: var(--font-timecode); font-size: 0.9rem; white-space: nowrap }
.time:not(.muted) { color: var(--tone-fill) }

.verdict {
  padding: 0.2rem 0.3rem 0.2rem 0.5rem;
  border-radius: 4px;
  background: linear-gradient(#2c333f 48%, #000 48% 52%, #232934 52%);
  color: var(--sign);
  font: 700 0.95rem var(--font-timecode);
  letter-spacing: 0.2em;
}

/* The table's own cards take a line for each figure. These put three side by side. */
@media (width < 52rem) {
  #shelf :global(:is(table, tbody)) { display: block }
  #shelf :global(thead) { position: absolute; clip-path: inset(50%); display: block; width: 1px; height: 1px; overflow: hidden }

  #shelf :global(tbody tr) {
    display: grid;
    grid-template-columns: repeat(3, minmax(0, 1fr));
    gap: 0.45rem 0.5rem;
    padding: 0.7rem 0.5rem;
    border-top: 1px solid var(--border);
    background: var(--row-background, none);
  }

  #shelf :global(tbody :is(td, th)) { display: block; width: auto; min-width: 0; max-width: none; height: auto; padding: 0; border: 0; background: none; box-shadow: none; text-align: left }
  #shelf :global(tbody :is(td, th):first-child) { grid-column: 1 / -1 }
  #shelf :global(tbody td:nth-child(n + 3):nth-child(-n + 5)) { order: 1 }

  .figure { font-size: 0.85rem }
  .figure::before { display: block; color: var(--muted-foreground); font: 700 0.65rem var(--font-sans); letter-spacing: 0.08em; text-transform: uppercase }
  .time::before { content: attr(data-action) / "" }
  .freed::before { content: "Frees about" / "" }
  .due::before { content: "Next review" / "" }
  .verdict { display: inline-block; margin-top: 0.2rem }
}

@media print {
  #shelf { display: none }
}
