.bed { display: flex; align-items: center; gap: .55rem; min-height: 2.6rem; padding: .25rem .6rem; border-radius: .5rem; background: var(--muted) }
.unused { border: 1px dashed var(--input); background: none; color: var(--muted-foreground); font-size: .87rem }
.lucky .bed:not(.unused) { background: var(--card) }
