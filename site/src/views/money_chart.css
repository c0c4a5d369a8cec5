figure { margin: 0; }
figcaption { margin: 0 0 0.75rem; font-size: 0.85rem; color: var(--muted-foreground); }
svg { display: block; width: 100%; height: auto; }
text { font-size: 11px; fill: var(--muted-foreground); }
.balance { fill: #dea32d44; stroke: #c48712; stroke-width: 1.5; stroke-linejoin: round; }
.axis { stroke: var(--input); }
