.night { position: relative; container-type: inline-size }

/* 999.99 is up to 3.9em wide, so it always fits its night. */
.cost { font-size: min(.85rem, 25.5cqi); font-weight: 600; white-space: nowrap }
.dear .cost { white-space: normal; overflow-wrap: anywhere }

.sums { display: grid; gap: .15rem 0; grid-template-columns: 1fr auto; font-weight: 600 }
dt, dd { margin: 0 }
dt { color: inherit; font: inherit }
dd { text-align: end; font-variant-numeric: tabular-nums }
.why { grid-column: 1 / -1; margin-bottom: .9rem; text-align: start; font-weight: 400; color: var(--muted-foreground) }
.total { padding-top: .7rem; border-top: 1px solid var(--border); font-size: 1.25rem }

/* The guests go beside the cost only if there's room for both. */
@container (min-width: 5rem) {
  .night:not(.dear) :global(.night-icons) { position: absolute; inset-block-start: .5rem; inset-inline-end: .5rem; flex-direction: column; align-items: end; gap: 1rem }
}

@media (max-width: 36rem) { .night { padding-inline: .125rem } }
