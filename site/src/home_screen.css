.records { display: grid; gap: 0.75rem; width: 100%; max-width: 42rem; margin-inline: auto }
.card { display: grid; grid-template-columns: 1fr auto; gap: 0.25rem 1rem; color: inherit; text-decoration: none }
.card:hover { border-color: var(--primary) }
.card h2 { margin: 0; font: 600 1.375rem var(--font-serif); color: var(--primary-text) }
.card p { grid-column: 1 / -1 }
