:global(.member-form) { width: 42rem }
.label-row { display: grid; grid-template-columns: minmax(0, 1fr) 9.5rem 9.5rem auto; gap: 0.5rem 0.75rem; align-items: start }
.label-row > button { margin-top: 1.625rem }
textarea { min-height: 10rem }

@media (max-width: 40rem) {
  .label-row { grid-template-columns: minmax(0, 1fr) minmax(0, 1fr) auto }
  .label-row > :first-child { grid-column: 1 / -1 }
}
