.rooms :global(li) { background: var(--card); }
.room { display: flex; flex: 1; flex-wrap: wrap; align-items: center; gap: 0.25rem 0.75rem; min-width: 0; padding-block: 0.3rem; }
.room > div { flex: 1; overflow-wrap: anywhere; }
.room small { display: block; color: var(--muted-foreground); }
.room .hint { flex-basis: 100%; }
