.picker { display: grid; grid-template-columns: repeat(3, 1fr); gap: .4rem }

.picker button {
  display: grid;
  justify-items: center;
  gap: .05rem;
  padding: .5rem .25rem;
  border: 1px solid var(--border);
  border-radius: .55rem;
  text-align: center;
}

.picker button:hover { border-color: var(--primary-text) }
.picker b { display: flex; align-items: center; gap: .35rem; font-weight: 600 }
.picker small { color: var(--muted-foreground) }
.picker [aria-pressed=true] { border-color: var(--primary-text); background: var(--selected); color: var(--primary-text); box-shadow: inset 0 0 0 1px var(--primary-text) }
.picker [aria-pressed=true] small { color: inherit }
