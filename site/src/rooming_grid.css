.door input { width: 6.5rem; min-height: 0; padding-block: .2rem }
.room :global(.beds) { display: grid; gap: .4rem; align-content: start; min-height: 5.6rem; margin: 0; padding: 0 }
.room :global(.beds > li) { min-height: 2.6rem; padding: .2rem .5rem .2rem .1rem; border-radius: .5rem; background: var(--muted) }
.rooms[inert] { opacity: .5 }
.spare { border-style: dashed; border-color: var(--input); background: none }
.away { background: var(--secondary) }
.away :global(.beds > li) { background: var(--card) }
.room:has(:global(.gold)) { border-color: var(--marquee); box-shadow: 0 0 0 1px var(--marquee) }
.room:has(:global(.danger)) { border-color: var(--destructive); box-shadow: 0 0 0 1px var(--destructive) }
