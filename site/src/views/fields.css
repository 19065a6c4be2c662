.event { display: grid; grid-template-columns: auto minmax(0, 1fr); align-items: start; gap: 0.25rem 0.75rem }
.event .segmented { margin-top: 1.6rem }
.event:not(:has(label)) .segmented { margin-top: 0 }

.timecode-field { position: relative }

/* This can appear between the press and the release of a click elsewhere, so it mustn't move anything. */
.timecode-field small {
  position: absolute;
  top: calc(100% + 0.25rem);
  z-index: 3;
  width: 100%;
  padding: 0.4rem 0.55rem;
  border-radius: var(--radius);
  background: var(--destructive-fill);
  color: var(--destructive-foreground);
  pointer-events: none;
}
