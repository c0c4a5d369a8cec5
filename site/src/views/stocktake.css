fieldset { display: grid; gap: 0.4rem; justify-items: start; min-width: 0; }

.count { display: grid; grid-template-columns: minmax(0, 1fr) 6.5rem; gap: 0.4rem; align-items: center; width: 100%; }
.count input { width: 100%; min-width: 0; }
.count > :global(.field-error) { grid-column: 1 / -1; margin: 0; }
