.reading { display: grid; grid-template-columns: 14rem minmax(0, 50rem); gap: 2rem; justify-content: center; align-items: start }
aside { position: sticky; top: 4.5rem; max-height: calc(100dvh - 6rem) }
aside button { align-self: start; justify-self: start }

.contents { display: grid; overflow-y: auto }
.contents a { display: flex; justify-content: space-between; align-items: baseline; gap: 0.75rem; padding-block: 0.5rem; border-bottom: 1px solid var(--border); color: inherit; text-decoration: none }
.contents a:hover { color: var(--primary-text) }
.contents small { color: var(--muted-foreground) }

.found, .ending { max-width: none }
.found { margin-bottom: 1rem; text-align: center; color: var(--muted-foreground) }
.ending { margin-block: 2rem 4rem; padding-top: 1rem; border-top: 2px dashed var(--border); text-align: center; font: italic 1rem var(--font-serif); color: var(--muted-foreground) }

@media (max-width: 52rem), print {
  .reading { grid-template-columns: minmax(0, 1fr); gap: 1rem }
  aside { position: static; max-height: none }
}

@media print { aside { display: none } }
