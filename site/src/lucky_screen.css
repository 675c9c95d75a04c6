.line { margin-block: 1rem; padding: 0; list-style: none }
.line li { display: grid; grid-template-columns: 1.75rem minmax(0, 1fr) fit-content(45%); align-items: center; gap: .75rem; padding-block: .5rem; border-bottom: 1px solid var(--border) }
.place { font: 600 1.25rem var(--font-heading); text-align: center; color: var(--primary-text) }
.record { display: grid; justify-items: end; gap: .1rem; text-align: end }
