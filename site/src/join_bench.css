.versions { display: grid; grid-template-columns: repeat(auto-fit, minmax(min(20rem, 100%), 1fr)); gap: 1rem }
.outcome { border-top: 3px solid var(--primary) }
textarea.transcript { min-height: 7rem; padding: 0.75rem 1rem }
