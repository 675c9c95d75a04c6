@media (width < 48rem) {
  .overview { grid-template-columns: repeat(3, 1fr); gap: .4rem; font-size: .87rem }
  .stats.overview > div:nth-child(n) { grid-column: auto; padding: .6rem }
  .overview dt + dd { font-size: 1.15rem }
}

.to-do { display: flex; flex-wrap: wrap; align-items: center; gap: .5rem; padding: .65rem .9rem; border-radius: .6rem; background: var(--warning-soft) }
.to-do b { margin-inline-end: .4rem }
.to-do a { background: var(--card) }
