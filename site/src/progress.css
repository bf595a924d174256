.hold-up { justify-content: space-between; padding: 1rem 1.25rem; border-color: color-mix(in srgb, var(--primary) 35%, transparent); background: color-mix(in srgb, var(--primary) 6%, var(--card)) }
.hold-up p { flex: 1 1 16rem; font: 1.125rem/1.4 var(--font-serif) }
.hold-up small { display: block; font: 0.8125rem/1.6 var(--font-sans); color: var(--muted-foreground) }

.seam { display: flex; flex-wrap: wrap; row-gap: 0.75rem; padding: 0; list-style: none }
.seam li { display: flex; margin: 0 }

.patch { display: grid; place-items: center; width: 3rem; height: 2.75rem; border: 1.5px solid var(--patch); border-radius: 4px; background: color-mix(in srgb, var(--patch) 14%, transparent); font: 600 1rem var(--font-serif); color: inherit; text-decoration: none }
.patch.awaited { --patch: var(--input); border-style: dashed; background: none; color: var(--muted-foreground) }
.patch.sent_back { --patch: var(--warning) }
.patch.filed { --patch: var(--filed) }
.patch.approved { --patch: var(--primary) }
.patch.stitched { --patch: var(--primary); background: var(--primary); color: var(--primary-foreground) }
a.patch:hover, a.stitch:hover { filter: brightness(1.15) }

.stitch { display: grid; place-items: center; width: 1.75rem; text-decoration: none }
.stitch.agreed::before, .stitch.settled::before { content: ""; width: 100%; height: 14px; background: repeating-linear-gradient(var(--primary) 0 2px, transparent 2px 6px) }
.stitch.disputed::before { content: "≠"; font: 700 1.375rem/1 var(--font-sans); color: var(--destructive) }

.legend { --gap: 0.25rem 1rem; font-size: 0.75rem; color: var(--muted-foreground) }
.legend span { display: flex; align-items: center; gap: 0.375rem }
.legend .patch { width: 0.875rem; height: 0.875rem }
.legend .stitch { width: 1rem }

.stats { margin-block: 1.5rem 2rem }
