.tiers { display: grid; gap: .4rem; padding: 0; list-style: none }
.tiers li { margin: 0 }
.tiers button { display: flex; justify-content: space-between; align-items: center; gap: .75rem; width: 100%; padding: .7rem .9rem; border: 1px solid var(--border); border-radius: var(--radius) }
.tiers button:hover { border-color: var(--muted-foreground) }
.tiers button[aria-pressed=true] { border-color: var(--foreground) }
.tiers .gap { background: var(--gap-background) }
.band { font-weight: 550; font-variant-numeric: tabular-nums }
.away li { flex-wrap: wrap }
