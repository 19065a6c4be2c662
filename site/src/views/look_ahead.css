.look-ahead {
  display: flex;
  flex-wrap: wrap;
  align-items: center;
  gap: 0.25rem 1rem;
  margin-bottom: -0.35rem;
  padding-top: 0.5rem;
  border-top: 1px solid #2a3240;
  font-size: 0.75rem;
}

p { flex: 2 1 20rem; margin: 0; color: var(--muted-foreground) }
p b { display: inline-block; color: var(--foreground); font-weight: 400 }

.controls { display: flex; flex: 1 1 16rem; align-items: center; gap: 0.1rem }

label {
  display: flex;
  flex: 1;
  align-items: center;
  gap: 0.6rem;
  margin: 0 0.4rem 0 0;
  color: var(--sign);
  font-size: 0.8rem;
  font-weight: 700;
  white-space: nowrap;
}

input { flex: 1; min-width: 0 }

@media print {
  .controls { display: none }
}
