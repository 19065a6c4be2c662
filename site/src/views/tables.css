.place { color: inherit; font-family: var(--font-timecode); font-size: 0.875rem; text-align: left; text-decoration-color: var(--input); white-space: pre }
.name { white-space: normal; overflow-wrap: break-word }
.until, .review { white-space: nowrap }
.reason { white-space: normal }
.reason b { font-weight: 600 }
.reason small { display: block; color: var(--muted-foreground) }

.action {
  display: inline-block;
  min-width: 4.25rem;
  padding: 0.15rem 0.5rem;
  border-radius: 4px;
  background: var(--tone-fill);
  color: var(--board);
  font-size: 0.75rem;
  font-weight: 700;
  letter-spacing: 0.06em;
  text-align: center;
  text-transform: uppercase;
}

/* Paper can't scroll, so a word that's wider than its column has to break. */
@media print {
  .name, .reason { display: block; overflow-wrap: anywhere }
  .name { min-width: 5.5em }
  .reason { min-width: 8em }
  .report :global(tr) { break-inside: avoid }
}
