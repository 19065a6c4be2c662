/* Four short columns are hard to read across a whole page. On a phone, they fit without cards. */
.cuts { max-width: 36rem }
.figure { font-family: var(--font-timecode); font-size: 0.875rem }

@media (width < 40rem) {
  #cuts :global(:is(th, td)) { padding-inline: 0.25rem }
  #cuts :global(:is(th, td):first-child) { padding-right: 0.75rem }
}

@media print {
  dl { margin-top: 0.5rem; break-inside: avoid }
}
