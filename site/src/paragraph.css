.paragraph { display: grid; grid-template-columns: 2.75rem minmax(0, 1fr) 4rem; column-gap: 1rem; align-items: baseline; margin: 0; padding: 0.4rem 0.5rem; border-radius: var(--radius); scroll-margin-top: 8rem }
.cited { background: color-mix(in srgb, var(--primary) 9%, transparent) }

.margin-number, time { font-size: 0.75rem; font-variant-numeric: tabular-nums; text-align: end; color: var(--muted-foreground); text-decoration: none }
.margin-number:hover, .cited .margin-number { color: var(--primary-text); font-weight: 700 }

.words { font: 1.0625rem/1.65 var(--font-serif); overflow-wrap: anywhere }
.words .member { color: var(--primary-text); text-decoration: none }
.words .member:hover { text-decoration: underline }
h2 { margin-top: 1rem; font-size: 1.5rem; color: var(--primary-text) }
em { color: var(--muted-foreground) }

.correction { grid-column: 2; margin-block: 0.5rem 0.25rem; padding-inline-start: 0.75rem; border-inline-start: 3px solid var(--warning); overflow-wrap: anywhere }
.credit { display: block; font-weight: 600 }
.citation { grid-column: 2 / -1; margin-block: 0.5rem 0.25rem }
.citation :global(button.small) { background: var(--card) }

@media (max-width: 40rem) {
  .paragraph { grid-template-columns: 1.75rem minmax(0, 1fr); column-gap: 0.625rem; padding-inline: 0 0.25rem }
  time { order: -1; grid-column: 1 / -1 }
}

@media print { .citation { display: none } }
