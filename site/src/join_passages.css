.version { display: grid; grid-template-rows: auto 1fr; gap: 0.75rem }
.passage { font: 1.125rem/1.9 var(--font-serif); overflow-wrap: anywhere }
.context { color: var(--muted-foreground); font-style: italic }

.reading { display: inline; padding: 0 0.375rem; border: 1px solid var(--warning); border-radius: 4px; background: color-mix(in srgb, var(--warning) 16%, transparent); font: inherit; line-height: 1.5; color: inherit; text-align: start; white-space: normal; opacity: 1 }
.reading:enabled:hover { box-shadow: 0 0 0 2px var(--ring) }
.reading[aria-pressed=true] { border-color: var(--primary); background: color-mix(in srgb, var(--primary) 16%, transparent) }
.reading.rejected { border-color: var(--border); background: none; color: var(--muted-foreground); text-decoration: line-through }
.reading.fixed { border: 1px dashed var(--muted-foreground); background: var(--muted) }
.reading sup { margin-inline-end: 0.25rem; font: 700 0.6875rem/0 var(--font-sans) }

.blank { padding: 0.125rem 1.25rem; border: 1px dashed var(--warning); border-radius: 4px; font: 700 0.75rem var(--font-sans) }

.extent { display: flex; justify-content: space-between; align-items: center; gap: 1rem; padding-top: 0.75rem; border-top: 1px solid var(--border); font-weight: 400; color: var(--muted-foreground) }
.extent input { width: 5rem }
