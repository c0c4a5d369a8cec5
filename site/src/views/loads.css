fieldset { display: grid; gap: 0.5rem; min-width: 0; }
