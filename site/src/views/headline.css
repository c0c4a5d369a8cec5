.headline { display: grid; gap: 0.6rem; align-content: start; overflow-wrap: anywhere; }
.headline > * { margin: 0; }

.eyebrow { color: var(--muted-foreground); font-weight: 600; }
h1 { font-size: clamp(1.8rem, 3.4vw, 2.5rem); line-height: 1.12; }
h1 em { display: block; font-style: normal; color: var(--primary-text); }
.lead { font-size: 1.05rem; color: var(--muted-foreground); }
.headline h2 { margin-top: 0.5rem; font: 600 0.9rem var(--font-sans); }

.first-rooms { display: flex; flex-wrap: wrap; gap: 0.4rem; padding: 0; list-style: none; }
.first-rooms li {
  margin: 0;
  padding: 0.2rem 0.75rem;
  border-radius: 99px;
  background: var(--success-soft);
  color: var(--success);
  font-weight: 600;
}

.figures { display: grid; grid-template-columns: repeat(auto-fit, minmax(9.5rem, 1fr)); gap: 1rem; margin: 0; }
.figures div { padding-inline-start: 0.9rem; border-inline-start: 3px solid var(--border); }
.figures :is(dt, dd) { margin: 0; font-size: 0.85rem; font-weight: 400; color: var(--muted-foreground); }
.figures dt + dd { font: 700 clamp(1.1rem, 2vw, 1.45rem) / 1.4 var(--font-heading); color: var(--foreground); }
