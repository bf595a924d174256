@import "stet/look";

/* The green of the benches, on warm paper. */
@palette { color: #1f5f46; gray: warm }

:root {
  --font-serif: "Iowan Old Style", Charter, "Bitstream Charter", Georgia, serif;
  --font-heading: var(--font-serif);
  --radius: 6px;
}

.short-form { max-width: 28rem }
.tight { --gap: 0.375rem }
.timing { --column-width: 7rem; --gap: 0.75rem }
.turns { max-height: 75vh }

.sign-in { width: 100%; max-width: 24rem; margin-inline: auto }
.signed-out { visibility: hidden }
.sign-in-again { width: 26rem; border: 0; background: none; box-shadow: none }
.sign-in-again[open] { display: grid; gap: 1rem }
.sign-in-again > .row { order: -1 }
.sign-in-again::backdrop { background: var(--background) }
