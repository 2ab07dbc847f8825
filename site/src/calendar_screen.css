.month { display: grid; grid-template-columns: repeat(7, minmax(0, 1fr)); gap: .3rem }
.legend { font-size: .85rem }
.weekday { padding-inline: .5rem; font-size: .8rem; color: var(--muted-foreground) }

.day { display: flex; flex-direction: column; gap: .25rem; min-height: 6.25rem; padding: .4rem .5rem; border: 1px solid var(--border); border-radius: var(--radius); color: inherit; text-decoration: none }
.day:hover { border-color: var(--foreground) }
.has-gap { background: var(--gap-background); border-color: color-mix(in oklab, var(--destructive) 45%, var(--border)) }

.date { display: flex; justify-content: space-between; align-items: baseline; gap: .25rem }
.date small { font-size: .7rem; color: var(--muted-foreground) }
.date b { font-weight: 600 }
[aria-current=date] b { padding-inline: .45rem; border-radius: 1rem; background: var(--primary); color: var(--primary-foreground) }

.gap { font-size: .78rem; font-weight: 600; line-height: 1.2; color: var(--gap-text); overflow-wrap: anywhere }
.gap + .gap { padding-top: .25rem; border-top: 1px dotted }
.gap-mark { display: none; color: var(--gap-text) }
.due { display: flex; gap: .2rem; font-size: .75rem; line-height: 1.2 }
.due :global(svg) { flex: none; width: .9rem; height: .9rem }
.caption { display: -webkit-box; -webkit-box-orient: vertical; -webkit-line-clamp: 2; overflow: hidden; overflow-wrap: anywhere }
.is-stranded { font-weight: 600; color: var(--gap-text) }
.away { display: flex; flex-wrap: wrap; gap: 2px; margin-top: auto }
.absentee { width: 1.45rem; height: 1.45rem; font-size: .6rem }

/* A narrow day has no room for amounts or titles, which are in the lists under the calendar. */
@media (max-width: 66rem) {
  .weekday { padding: 0; text-align: center }
  .day { align-items: center; min-height: 4.25rem; padding: .25rem .1rem }
  .gap, .caption, .date small { display: none }
  .gap-mark { display: block }
  .away { justify-content: center }
  .absentee { width: 1.1rem; height: 1.1rem; font-size: .48rem }
}
