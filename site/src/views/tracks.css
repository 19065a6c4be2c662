.track { position: relative; margin-top: 3px }

.heading {
  position: absolute;
  right: calc(100% + 0.4rem);
  color: var(--muted-foreground);
  line-height: 1.15rem;
  text-transform: capitalize;
}

button { display: flex; justify-content: start; width: 100%; height: 100%; min-height: 0; padding: 0; border-radius: 0; font: inherit }
button span { min-width: 0; padding-inline: 0.3rem; overflow: hidden; text-overflow: ellipsis; white-space: nowrap }

/* The two bands of dashes are the film's sprocket holes. */
.strip {
  --holes: repeating-linear-gradient(90deg, #000 0 4px, #59626f 4px 9px, #000 9px 10px);
  height: 4rem;
  background: var(--holes) 0 2px / 100% 3px no-repeat, var(--holes) 0 calc(100% - 2px) / 100% 3px no-repeat, #000;
}

.strip .heading { line-height: 4rem }
.stretch, .trimmed { inset-block: 7px }
.stretch { background: var(--still) 0 0 / auto 100% repeat-x; box-shadow: inset -2px 0 #000 }
.stretch button { align-items: end }

/* The name is drawn above the shading of trimmed footage, so that it can still be read. */
.stretch span { position: relative; z-index: 1; background: #000c; color: #fff }

.trimmed {
  background: repeating-linear-gradient(135deg, #ff8a7355 0 1.5px, #11151caa 1.5px 9px);
  pointer-events: none;
}

/* Footage that has to stay is edged in its color, or filled with it if there's no room for a picture. */
.staying { inset-block: 0; z-index: 1; container-type: inline-size; border-block: 7px solid var(--tone-fill); pointer-events: none }

@container (width < 1rem) {
  .staying::before { content: ""; position: absolute; inset: 0; background: var(--tone-fill); box-shadow: 1px 0 #000, -1px 0 #000 }
}

.edge { position: absolute; inset-block: 0; z-index: 2; width: 13px; translate: -50%; cursor: col-resize; touch-action: pan-y }
.edge::before { content: ""; position: absolute; inset: 32% 5px; border-radius: 3px; background: #fff; box-shadow: 0 0 0 1px #000 }
.edge:is(:hover, .held)::before { inset-block: 0; background: var(--sign) }

.edge span {
  display: none;
  position: absolute;
  bottom: 100%;
  left: 50%;
  padding: 0.1rem 0.3rem;
  translate: -50%;
  border-radius: 3px;
  background: var(--sign);
  color: var(--board);
  font: 700 0.75rem var(--font-timecode);
}

.edge:is(:hover, .held) span { display: block }

/* Where there's room for only a letter, the name is left to the tooltip. */
.stretch, .bar { container-type: inline-size }

@container (width < 1.75rem) {
  button span { opacity: 0 }
}

.lane { position: relative; height: 1.15rem; margin-bottom: 2px; background: #181e28 }
.bar { height: 100%; min-width: 2px; border-radius: 3px; overflow: hidden; background: var(--tone-fill); box-shadow: inset -1px 0 var(--board) }
.bar button { align-items: center; color: var(--board); font-weight: 600 }
.bar[data-action="delete"] { background: #323a48 }
.bar[data-action="delete"] button { color: #bcc4d1; font-weight: 400 }
