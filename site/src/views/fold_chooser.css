.chooser { display: grid; gap: 0.6rem; outline: none }

.folds {
  display: grid;
  grid-template-columns: repeat(auto-fit, minmax(8.75rem, 1fr));
  gap: 0.7rem 0.5rem;
}

.fold {
  position: relative;
  display: grid;
  align-content: start;
  justify-content: start;
  gap: 0.1rem;
  padding: 0.6rem 0.7rem;
  border: 1px solid var(--input);
  border-radius: var(--radius);
  text-align: start;
}

.fold strong { font-size: 0.8rem }
.fold small { color: var(--muted-foreground); font-size: 0.75rem }
.fold:disabled { border-style: dashed; color: var(--muted-foreground); opacity: 1 }
.fold:enabled:hover { border-color: var(--primary-text) }

.fold[aria-pressed="true"] {
  border-color: var(--primary-text);
  background: color-mix(in srgb, var(--primary) 8%, transparent);
  box-shadow: 0 0 0 1px var(--primary-text);
}

.price { font: 1.15rem var(--font-heading) }

.best {
  position: absolute;
  top: -0.55rem;
  right: 0.5rem;
  padding: 0 0.45rem;
  border-radius: 1rem;
  background: #3d6265;
  color: #fff;
  font-size: 0.7rem;
}

.follow { width: fit-content }

@media print {
  .chooser { display: none }
}
