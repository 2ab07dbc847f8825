.question { display: grid; grid-template-columns: 3fr 2fr; gap: .75rem 1rem; background: color-mix(in oklab, var(--primary) 6%, var(--card)) }
.question input { height: 3.25rem; width: 100%; font-size: 1.35rem; font-variant-numeric: tabular-nums }
.question p { grid-column: 1 / -1 }

@media (max-width: 40rem) {
  .question { grid-template-columns: minmax(0, 1fr) }
}
