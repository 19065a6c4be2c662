header { display: flex; flex-wrap: wrap; align-items: center; gap: 0.5rem 1rem }
hgroup { flex: 1 1 16rem; min-width: 0 }
h2 { font-size: 1.35rem; line-height: 1.2 }
hgroup p { margin: 0; font-size: 0.875rem; overflow-wrap: anywhere }

.flaps { display: flex; gap: 3px; perspective: 300px }

.flaps span {
  width: 2.25rem;
  border-radius: 4px;
  background: linear-gradient(#2c333f 48%, #000 48% 52%, #232934 52%);
  color: var(--sign);
  font: 700 2.1rem / 3rem var(--font-timecode);
  text-align: center;
}

@media (prefers-reduced-motion: no-preference) {
  .flaps span { animation: flip 320ms ease-out backwards }
}

@keyframes flip { from { transform: rotateX(90deg) } }
