@import "stet/look";

/* The page borrows an airport's colors: black signs, yellow lettering and a dark departure board. */
@palette { color: #e0a800; gray: cool; buttons: ink }

:root {
  --radius: 6px;
  --font-timecode: ui-monospace, "SF Mono", "Cascadia Mono", "Liberation Mono", monospace;
  --board: #11151c;
  --sign: #ffd12e;
  --gutter: clamp(0.75rem, 2vw, 1.5rem);
}

/* Anything that shows a piece of advice takes its color from these. */
[data-action="keep"] { --tone-fill: #62c6f2 }
[data-action="hold"] { --tone-fill: #c9a2ff }
[data-action="delete"] { --tone-fill: #ff8a73 }

main {
  display: grid;
  grid-template-columns: minmax(0, 1fr);
  gap: 2.5rem;
  max-width: 96rem;
  margin-inline: auto;
  padding: var(--gutter) var(--gutter) 4rem;
}

.board {
  display: grid;
  grid-template-columns: minmax(0, 1fr);
  gap: 0.85rem;
  padding: clamp(0.75rem, 2vw, 1.25rem);
  border: 1px solid #2a3240;
  border-radius: 12px;
  background: var(--board);
  color: var(--foreground);
  scroll-margin-top: 1rem;
  print-color-adjust: exact;
}

.figures { display: flex; flex-wrap: wrap; gap: 0.5rem 1.75rem; margin: 0 }
.figures div { display: block }
.figures dd { margin: 0; font: 600 1.05rem var(--font-timecode) }

.figures dt {
  color: var(--tone-fill, var(--muted-foreground));
  font-size: 0.7rem;
  font-weight: 700;
  letter-spacing: 0.08em;
  text-transform: uppercase;
}

/* There's no video here, so a drawing stands in for each subject's footage. */
[data-subject="unidentified"] { --still: url(./stills/unidentified.svg) }
[data-subject="milestone"] { --still: url(./stills/milestone.svg) }
[data-subject="drill"] { --still: url(./stills/drill.svg) }
[data-subject="interview"] { --still: url(./stills/interview.svg) }
[data-subject="incident"] { --still: url(./stills/incident.svg) }
[data-subject="general"] { --still: url(./stills/general.svg) }
[data-subject="filler"] { --still: url(./stills/filler.svg) }

.still { display: block; aspect-ratio: 16 / 9; border-radius: 4px; background: var(--still) center / cover }

.workbench { display: grid; grid-template-columns: minmax(0, 1fr); align-items: start; gap: 1.25rem }

.sidebar { display: grid; grid-template-columns: minmax(0, 1fr); gap: 0.75rem }

/* The board stays beside the interview, so that each answer can be seen to change it. */
@media (width >= 66rem) {
  .workbench { grid-template-columns: clamp(23rem, 31vw, 28rem) minmax(0, 1fr) }
}

@media (width >= 66rem) and (height >= 48rem) {
  #board { position: sticky; top: 0.5rem }
}

@media (width < 66rem) {
  #board { order: -1 }
}

/* A notice can appear over a button between the press and the release, and mustn't take the click. */
main:active ~ * :is(.toasts, .toast) { pointer-events: none }

.pair { display: grid; grid-template-columns: repeat(2, minmax(0, 1fr)); align-items: start; gap: 0.75rem }
input.timecode { font-family: var(--font-timecode) }

/* A list in the interview, of which one entry is open for editing. */
.entries { margin: 0; padding: 0; border: 1px solid var(--border); border-radius: 8px; list-style: none }
.entries > li { margin: 0 }
.entries > li:first-child { border-start-start-radius: 7px; border-start-end-radius: 7px }
.entries > li:last-child { border-end-start-radius: 7px; border-end-end-radius: 7px }
.entries > li + li { border-top: 1px solid var(--border) }
.entries > li:has(.editor) { background: var(--muted) }

.entry { display: flex; align-items: center; gap: 0.6rem; width: 100%; padding: 0.4rem 0.6rem; border-radius: inherit; text-align: left }
.entry:hover { background: var(--secondary) }
.entry b { flex: 1; min-width: 0; font-weight: 600; overflow-wrap: anywhere }
.entry small { color: var(--muted-foreground); white-space: nowrap }

.editor { display: grid; grid-template-columns: minmax(0, 1fr); gap: 0.75rem; padding: 0.5rem 0.75rem 0.9rem }
.editor button:not(.ghost, .segmented *) { border: 1px solid var(--border); background: var(--card) }
.editor button:not(.ghost, .segmented *):hover { border-color: var(--input) }

.board.forecast { outline: 3px dashed var(--sign); outline-offset: -3px }

.report { display: grid; grid-template-columns: minmax(0, 1fr); gap: 0.75rem }
.report h2 { font-size: 1.25rem }
.report hgroup { overflow-wrap: anywhere }
.report > header { display: flex; flex-wrap: wrap; align-items: center; justify-content: space-between; gap: 0.5rem }

@media print {
  .sidebar, .report > header :is(button, .row) { display: none }
  .workbench { display: block }
  #board { position: static; break-inside: avoid }

  /* The browser's own Print doesn't go back to today, as the page's button does. */
  .board.forecast { display: none }

  .report { display: block; print-color-adjust: exact }
  main { gap: 1.25rem; padding: 0.5rem 0.75rem 0 }
}
