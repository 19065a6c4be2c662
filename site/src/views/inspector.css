#inspector {
  display: grid;
  grid-template-columns: 11.5rem minmax(0, 1fr);
  align-items: start;
  gap: 1rem;
  min-height: 8.75rem;
  padding-top: 0.75rem;
  border-top: 1px solid #2a3240;
}

figure { position: relative; margin: 0 }

figcaption {
  position: absolute;
  top: 0.3rem;
  left: 0.3rem;
  margin: 0;
  padding-inline: 0.35rem;
  border-radius: 3px;
  background: #000c;
  color: #fff;
  font: 0.8rem / 1.5 var(--font-timecode);
}

header { display: flex; align-items: center; gap: 0.25rem; margin-top: -0.2rem }
h3 { flex: 1; margin: 0 0 0 0.5rem; font: 600 0.95rem var(--font-timecode) }

ol { display: grid; gap: 0.1rem; margin: 0.25rem 0 0; padding: 0; font-size: 0.8rem; list-style: none }

li {
  display: grid;
  grid-template-columns: 5.5rem minmax(0, 1fr);
  margin: 0;
  padding: 0.1rem 0.5rem;
  border-left: 2px solid #2a3240;
  color: var(--muted-foreground);
  overflow-wrap: anywhere;
}

li b { margin-right: 0.2rem; font-weight: 600 }
li.governs { border-color: var(--tone-fill); background: #1b222d; color: var(--foreground) }
li.governs .until { color: var(--tone-fill); font-weight: 700 }

@media (width < 40rem) {
  #inspector { grid-template-columns: minmax(0, 1fr) }
  figure.still { display: none }
}

@media print {
  #inspector { display: none }
}
