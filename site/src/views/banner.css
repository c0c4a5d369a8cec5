.banner { display: flex; flex-wrap: wrap; align-items: center; gap: 0.5rem 1rem; margin: 0; padding: 0.55rem 0.6rem 0.55rem 1rem; border-radius: 12px; background: var(--dry-wash); }
.banner span { flex: 1 1 18rem; }
.banner button { background: var(--card); }

@media print {
  .banner { display: none; }
}
