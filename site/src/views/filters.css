section { display: grid; gap: 0.8rem; align-content: start; outline: none }

.line {
  display: flex;
  justify-content: space-between;
  align-items: center;
  height: 1.3rem;
  font-weight: 500;
}

output { color: var(--muted-foreground); font-weight: 400 }
input { width: 100% }
select { width: auto }

.shades { display: grid; grid-template-columns: repeat(5, 1fr); gap: 0.6rem }

.shades button {
  display: grid;
  grid-template-columns: 100%;
  gap: 0.3rem;
  font-size: 0.78rem;
  text-align: center;
}

.shades .swatch { width: 100%; height: 2.3rem; border-radius: 2px 0.8rem 2px 2px }
.shades [aria-pressed="true"] { color: var(--primary-text); font-weight: 600 }

.shades [aria-pressed="true"] .swatch {
  outline: 2px solid var(--primary-text);
  outline-offset: 1px;
}
