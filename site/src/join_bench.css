.versions { display: grid; grid-template-columns: repeat(auto-fit, minmax(min(20rem, 100%), 1fr)); gap: 1rem }
.outcome { border-top: 3px solid var(--primary) }
textarea.transcript { min-height: 7rem; padding: 0.75rem 1rem }
.stray-edge { flex-wrap: wrap; align-items: center; overflow-wrap: anywhere }
.stray-edge span { flex: 1 1 14rem }
