.column { width: 100%; max-width: 50rem; margin-inline: auto; padding-bottom: 2rem }
.masthead { overflow-wrap: anywhere; scroll-margin-top: 8rem }
.found { max-width: none; text-align: center; color: var(--muted-foreground) }

.speech { padding-top: 1rem; border-top: 1px solid var(--border) }
.speech h2 { display: flex; flex-wrap: wrap; align-items: baseline; gap: 0.25rem 1rem; margin-block: 0 0.5rem; font-size: 1.125rem; overflow-wrap: anywhere }
.speech h2 a { font: 600 0.875rem var(--font-sans); text-decoration: none }
