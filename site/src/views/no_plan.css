.notice { display: grid; gap: 0.9rem; max-width: 44rem; margin-inline: auto; padding: clamp(1.1rem, 4vw, 2.2rem); }
.notice > * { margin: 0; }
.notice h1 { font-size: clamp(1.5rem, 3vw, 2rem); line-height: 1.15; }

.urgent { border-top: 5px solid var(--destructive); font-size: 1.05rem; }
.urgent > :global(svg) { width: 2.6rem; height: 2.6rem; color: var(--destructive); }

.done > :global(svg) { color: var(--success); }
.left-out { margin: 0; padding-block: 0.3rem; }
