.answer { --gap: .6rem; margin-top: 1.75rem }
.verdict { display: flex; align-items: center; gap: .6rem; font-size: 1.35rem }
.verdict :global(svg) { flex: none; width: 1.5rem; height: 1.5rem }
.refusal { padding: 1.25rem; border-radius: var(--radius); background: var(--gap-background) }
h3 { margin-top: .5rem; font: 550 .85rem var(--font-sans); color: var(--muted-foreground) }

.groups { display: grid; grid-template-columns: repeat(auto-fill, minmax(15rem, 1fr)); gap: .75rem; margin: 0; padding: 0; list-style: none }
.groups li { display: flex; flex-direction: column; gap: .7rem; margin: 0; padding: .9rem 1rem }
.smallest li { border-color: color-mix(in oklab, var(--primary) 55%, var(--border)) }
.rule { margin-top: auto; padding-top: .6rem; border-top: 1px dashed var(--border); font-size: .8rem; color: var(--muted-foreground) }
