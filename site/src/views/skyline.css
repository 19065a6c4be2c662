.skyline { position: relative; height: clamp(12rem, 23vh, 20rem); cursor: crosshair; touch-action: pan-y }

.sky, .year, .today { position: absolute; inset-inline: 0 }
.sky { top: 0; border-bottom: 1px dashed #3a4352 }
.year { border-top: 1px solid #242b37 }

:is(.sky, .year, .today) span {
  position: absolute;
  top: 50%;
  right: calc(100% + 0.4rem);
  translate: 0 -50%;
  color: var(--muted-foreground);
  white-space: nowrap;
}

.year.crowded span { display: none }
.today { border-top: 2px solid var(--sign); box-shadow: 0 0 10px #ffd12e66 }

.today span {
  padding: 0.1rem 0.35rem;
  border-radius: 3px;
  background: var(--sign);
  color: var(--board);
  font-weight: 700;
}

.tower {
  --shade: color-mix(in srgb, var(--tone-fill) 42%, transparent);
  bottom: 0;
  container-type: inline-size;
  border-top: 2px solid var(--tone-fill);
  background: linear-gradient(var(--shade), color-mix(in srgb, var(--shade) 40%, transparent));
  box-shadow: inset -1px 0 var(--board);
  color: #fff;
  text-align: center;
}

.tower[data-action="delete"] {
  background: repeating-linear-gradient(135deg, var(--shade) 0 1.5px, transparent 1.5px 9px);
}

/* An endless tower fades at the top. A mask on the whole tower would keep its name under the line. */
.tower.endless {
  overflow: clip;
  border-top: 0;
  background: linear-gradient(
    color-mix(in srgb, var(--shade) 53%, transparent),
    color-mix(in srgb, var(--shade) 93%, transparent) 12%,
    color-mix(in srgb, var(--shade) 40%, transparent)
  );
}

.tower.endless::before { mask-image: linear-gradient(#0008, #000 12%) }
.tower.current { --shade: color-mix(in srgb, var(--tone-fill) 72%, transparent) }

.tower b {
  position: absolute;
  top: 2px;
  z-index: 1;
  left: 50%;
  padding-inline: 1px;
  translate: -50%;
  border-radius: 2px;
  background: #11151caa;
  font-weight: 600;
  line-height: 1.25;
}

.tower.endless b { top: 0.3rem; background: none }

/* The name is on a solid plate, and today's line passes behind it. */
.tower small {
  position: relative;
  z-index: 1;
  display: block;
  width: fit-content;
  max-width: calc(100% - 0.75rem);
  margin: 2rem auto 0;
  padding: 0.1rem 0.3rem;
  border-radius: 3px;
  background: var(--board);
  font-size: 0.8rem;
  overflow-wrap: anywhere;
}

/* A tower that's too low to hold its year has it on the roof. */
.tower.low b { top: -1.25rem; color: var(--tone-fill) }

/* A narrow tower would be lost among its neighbors, so one that has to stay is filled in. */
.tower:not([data-action="delete"]) { min-height: 6px }

@container (width < 1rem) {
  .tower:not([data-action="delete"])::before { content: ""; position: absolute; inset: 0; background: var(--tone-fill) }
}

@container (width < 6rem) {
  .tower small { display: none }
}

@container (width < 1.6rem) {
  .tower b { visibility: hidden }
}

.beaten { margin-bottom: -1px; border-top: 1px dotted #ffffffbb }

@media (prefers-reduced-motion: no-preference) {
  .tower { transition: height 250ms }
}
