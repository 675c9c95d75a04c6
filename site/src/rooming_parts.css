.guest { display: flex; flex: 1; align-items: center; justify-content: space-between; gap: .5rem; min-width: 0 }
.guest .name { font-weight: 500; overflow-wrap: anywhere }
.guest small { display: block; color: var(--muted-foreground); line-height: 1.2 }
.guest .off-tour { color: var(--destructive); font-weight: 600 }
.turns { display: inline-flex; align-items: center; gap: .15rem; color: var(--warning); font-size: .87rem }
.own-dates { display: block; min-height: 1.6rem; font-size: .87rem; text-align: start }
