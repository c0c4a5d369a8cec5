.spoilage { display: grid; gap: 0.3rem; margin: 0; }
.spoilage p { margin: 0; }
