header {
  display: flex;
  align-items: center;
  gap: 0.25rem;
  padding: 0.5rem var(--gutter);
  background: #07090d;
  color: var(--foreground);
}

h1 {
  display: flex;
  flex: 1;
  align-items: center;
  gap: 0.65rem;
  margin: 0;
  color: var(--sign);
  font-size: clamp(1rem, 3.6vw, 1.3rem);
  line-height: 1.15;
}

h1 :global(svg) {
  flex: none;
  width: 2.1rem;
  height: 2.1rem;
  padding: 0.35rem;
  border-radius: 5px;
  background: var(--sign);
  color: #07090d;
}

@media print {
  header { print-color-adjust: exact }
  button { display: none }
}
