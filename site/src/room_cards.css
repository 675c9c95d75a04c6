.bed { display: flex; align-items: center; gap: .55rem; min-height: 2.6rem; padding: .25rem .6rem; border-radius: .5rem; background: var(--muted) }
.unused { border: 1px dashed var(--input); background: none; color: var(--muted-foreground); font-size: .87rem }
.lucky .bed:not(.unused) { background: var(--card) }
.bed:has(.own-nights) { display: grid; grid-template-columns: minmax(0, 1fr) auto; row-gap: .1rem }
.own-nights { grid-column: 1 / -1; color: var(--muted-foreground) }
