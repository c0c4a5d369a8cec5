.supports { display: grid; gap: 0.35rem; }

.uses { display: grid; gap: 0.4rem; justify-items: start; min-width: 0; }
.use { display: grid; grid-template-columns: minmax(0, 1fr) 6.5rem auto; gap: 0.4rem; width: 100%; }
.use :is(input, select) { width: 100%; min-width: 0; }
.use > :global(.field-error) { grid-column: 1 / -1; order: 1; margin: 0; }

.job-total { margin: 0; padding-top: 0.75rem; border-top: 1px solid var(--border); text-align: end; }
