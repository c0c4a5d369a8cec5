.preview { margin: 0; overflow: hidden; border: 1px solid var(--border); border-radius: 16px; background: var(--card); }
figcaption { display: flex; align-items: center; gap: 0.9rem; margin: 0; padding: 0.6rem 0.9rem; }
input { flex: 1; min-width: 0; }
p { width: 9.8rem; margin: 0; line-height: 1.25; text-align: end; }
strong { color: var(--foreground); }
small { display: block; color: var(--muted-foreground); }
