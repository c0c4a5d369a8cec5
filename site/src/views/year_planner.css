.year { display: grid; grid-template-columns: 2.6rem 1fr; align-items: center; font-size: 0.8rem; color: var(--muted-foreground); }
.months { display: grid; grid-template-columns: repeat(12, 1fr); text-align: center; }

.track { position: relative; height: 3.1rem; margin-top: 4px; border-radius: 6px; background: var(--dry-wash); }
.track > span + span { border-inline-start: 1px solid var(--card); }
.rainy { background: var(--rain-wash); }

.bar {
  position: absolute;
  bottom: 0.35rem;
  height: 1.5rem;
  min-width: 4px;
  min-height: 0;
  padding: 0;
  border-radius: 4px;
  box-shadow: 0 0 0 1px var(--card);
  color: white;
  font-size: 0.75rem;
  font-weight: 700;
  text-align: center;
}
.bar, .before { background: var(--murram); }
.after { background: var(--leaf); }

.move { position: absolute; inset-block: 0; padding: 2px 3px; border-inline-start: 2px solid var(--success); color: var(--success); line-height: 1; }

.legend { display: flex; flex-wrap: wrap; gap: 0.2rem 1rem; margin: 0.75rem 0 0; font-size: 0.8rem; color: var(--muted-foreground); }
.swatch { display: inline-block; width: 0.75rem; height: 0.75rem; margin-inline-end: 0.35rem; border-radius: 3px; vertical-align: -1px; }
