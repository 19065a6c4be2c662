/* The margin leaves room for the labels that each track hangs to its left. */
.timeline { position: relative; margin-left: 3.6rem; font-size: 0.7rem; user-select: none }

.playhead {
  position: absolute;
  top: 0;
  bottom: 1.5rem;
  border-left: 1px solid #fff;
  box-shadow: 0 0 3px #000;
  pointer-events: none;
}

.ruler { position: relative; height: 2rem; margin-top: 0.25rem }

.ruler span {
  position: absolute;
  bottom: 0;
  translate: -50%;
  color: var(--muted-foreground);
  font-family: var(--font-timecode);
}

.ruler span:first-child { translate: 0 }
.ruler span.at-end { translate: -100% }

/* The slider overhangs by half a thumb, so that the thumb's middle lines up with the playhead. */
.ruler input {
  position: absolute;
  top: -0.35rem;
  left: -8px;
  width: calc(100% + 16px);
  max-width: none;
  height: 1.6rem;
  min-height: 0;
  margin: 0;
  accent-color: #dfe4ec;
}

@media (width < 40rem) {
  .ruler span:nth-of-type(even) { display: none }
}
