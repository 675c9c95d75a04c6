.to-do { display: flex; flex-wrap: wrap; align-items: center; gap: .5rem; padding: .65rem .9rem; border-radius: .6rem; background: var(--warning-soft) }
.to-do b { margin-inline-end: .4rem }
