fieldset { display: grid; gap: 0.5rem; min-width: 0; }
.question { margin: 0 0 0.2rem; font-weight: 600; }
.waits-for { display: block; }
