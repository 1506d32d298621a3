.cost { font-size: .85rem; font-weight: 600 }
.night { position: relative }
.sums { display: grid; gap: .15rem 0; grid-template-columns: 1fr auto; font-weight: 600 }
dt, dd { margin: 0 }
dt { color: inherit; font: inherit }
dd { text-align: end; font-variant-numeric: tabular-nums }
.why { grid-column: 1 / -1; margin-bottom: .9rem; text-align: start; font-weight: 400; color: var(--muted-foreground) }
.total { padding-top: .7rem; border-top: 1px solid var(--border); font-size: 1.25rem }

@media (min-width: 44rem) {
  .night :global(.marks) { position: absolute; inset-block-start: .5rem; inset-inline-end: .5rem; flex-direction: column; align-items: end; gap: 1rem }
}

@media (max-width: 36rem) { .cost { font-size: .68rem; overflow-wrap: anywhere } }
