fieldset { display: grid; gap: 0.4rem; justify-items: start; min-width: 0; }

.count, .new-lot { display: grid; gap: 0.4rem; align-items: center; width: 100%; }
.count { grid-template-columns: minmax(0, 1fr) 6.5rem; }
.new-lot { grid-template-columns: minmax(0, 1fr) 6.5rem 9.5rem auto; }
input, select { width: 100%; min-width: 0; }
:is(.count, .new-lot) > :global(.field-error) { grid-column: 1 / -1; order: 1; margin: 0; }

@media (width < 34rem) {
  .new-lot { grid-template-columns: minmax(0, 2fr) minmax(0, 3fr) auto; }
  .new-lot select { grid-column: 1 / -1; }
}
