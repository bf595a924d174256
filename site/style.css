@import "stet/look";

/* The green of the benches, on warm paper. */
@palette { color: #1f5f46; gray: warm }

:root {
  --font-serif: "Iowan Old Style", Charter, "Bitstream Charter", Georgia, serif;
  --font-heading: var(--font-serif);
  --filed: light-dark(#2457a6, #8db4f2);
  --radius: 6px;
}

.masthead { padding-block: 1rem 1.5rem; border-bottom: 3px double var(--border); text-align: center }
.masthead h1 { margin-block: 0.25rem 0.5rem; font-size: clamp(1.75rem, 5vw, 2.5rem) }
.masthead p, p.alert { max-width: none }
.eyebrow { font: 600 0.75rem var(--font-sans); letter-spacing: 0.12em; text-transform: uppercase; color: var(--primary-text) }

.badge.filed { background: color-mix(in srgb, var(--filed) 12%, transparent); color: var(--filed) }
.badge.stitched { background: var(--primary); color: var(--primary-foreground) }
.badge.unknown, .matches .badge.warning { margin-inline-start: 0.375rem }
.unknown-speakers { overflow-wrap: anywhere }
.short-form { max-width: 28rem }
.tight { --gap: 0.375rem }
.timing { --column-width: 7rem; --gap: 0.75rem }
.turns { max-height: 75vh }
.turns tr > :first-child { text-align: start }
.turns th:first-child button { flex-direction: row }
.turns.matches { max-height: 35vh }
dialog.replacement { width: 36rem }
.back { display: inline-flex; align-items: center; gap: 0.375rem; width: fit-content; text-decoration: none }
.back + header { margin-top: -0.75rem }
h1 .badge { vertical-align: middle; font-family: var(--font-sans); letter-spacing: normal }

.my-turns { display: grid; grid-template-columns: repeat(auto-fill, minmax(13rem, 1fr)); gap: 0.75rem; padding: 0 }
.my-turns li { position: relative; display: grid; grid-template-columns: 1fr auto; align-items: center; padding: 0.875rem 1rem }
.my-turns li:hover { border-color: var(--primary) }
.my-turns a { font: 600 1.25rem var(--font-serif); text-decoration: none }
.my-turns a::after { content: ""; position: absolute; inset: 0 }

.with-sidebar { display: grid; grid-template-columns: minmax(0, 1fr) 17rem; gap: 2.5rem; align-items: start }
.with-sidebar aside { --gap: 1.5rem }
.with-sidebar aside h2 { font: 600 0.875rem var(--font-sans) }
@media (max-width: 52rem) { .with-sidebar { grid-template-columns: minmax(0, 1fr); gap: 1.5rem } }

.transcript { font: 1.0625rem/1.7 var(--font-serif); padding: 1.25rem 1.5rem; white-space: pre-wrap; overflow-wrap: anywhere }
textarea.transcript { min-height: 22rem; max-height: none }
.house-style ul { display: grid; gap: 0.5rem; margin-top: 0.5rem; padding-inline-start: 1rem; color: var(--muted-foreground) }
.action-bar { position: sticky; bottom: 0; display: flex; flex-flow: row wrap; align-items: center; gap: 0.5rem; padding-block: 0.75rem; background: var(--background) }
.action-bar .tally { margin-block: 0; margin-inline-end: auto }

.sign-in { width: 100%; max-width: 24rem; margin-inline: auto }
.signed-out { visibility: hidden }
.sign-in-again { width: 26rem; border: 0; background: none; box-shadow: none }
.sign-in-again[open] { display: grid; gap: 1rem }
.sign-in-again > .row { order: -1 }
.sign-in-again::backdrop { background: var(--background) }
