.months { display: grid; grid-template-columns: repeat(12, minmax(0, 1fr)); gap: 0.4rem; }

.month {
  display: grid;
  justify-items: center;
  gap: 0.35rem;
  padding: 0.9rem 0;
  border: 1px solid var(--border);
  border-radius: 12px;
  background: var(--dry-wash);
  color: var(--warning);
  font-weight: 600;
}
.month[aria-pressed="true"] { border-color: var(--rain-ink); background: var(--rain-wash); color: var(--rain-ink); }
.month :global(svg) { width: 1.6rem; height: 1.6rem; }

.list { margin: 0; padding-block: 0.3rem; }
.list li { flex-wrap: wrap; }
.list li > div { flex: 1 1 9rem; }
.list li > :global(svg) { color: var(--rain-ink); }

@media (width < 48rem) {
  .months { grid-template-columns: repeat(4, minmax(0, 1fr)); }
}
