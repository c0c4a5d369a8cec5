.stages { list-style: none; margin: 0; padding: 0; }

.stage {
  background: var(--card);
  border: 1px solid var(--border);
  border-radius: 14px;
  padding: 1rem 1.1rem;
  scroll-margin: 5rem;
  display: grid;
  gap: 0.7rem;
  break-inside: avoid;
}
.stage:focus { outline: 2px solid var(--ring); }

.stage header { display: flex; align-items: center; gap: 0.3rem 0.75rem; flex-wrap: wrap; }
.stage h3 { margin: 0; flex: 1; font-size: 1.05rem; white-space: nowrap; }
.stage header small { display: block; font-size: 0.78rem; font-weight: 400; color: var(--muted-foreground); }
.price { margin: 0; text-align: end; font-size: 1.05rem; }

.stage-number {
  display: grid;
  place-items: center;
  width: 2.3rem;
  height: 2.3rem;
  border-radius: 9px;
  background: var(--murram);
  color: white;
  font-weight: 700;
}

.buying { margin: 0; display: flex; align-items: center; gap: 0.5rem; font-weight: 600; }

.steps { list-style: none; margin: 0; padding: 0; }
.steps li {
  display: grid;
  grid-template-columns: 1fr auto 5rem;
  gap: 0 0.75rem;
  padding: 0.4rem 0;
  border-top: 1px solid var(--border);
  overflow-wrap: anywhere;
}
.name :global(svg) { margin-inline-start: 0.4rem; color: var(--rain-ink); }
.when { color: var(--muted-foreground); font-size: 0.85rem; align-self: center; }
.cost { text-align: end; font-variant-numeric: tabular-nums; }

.stage footer { display: flex; flex-wrap: wrap; align-items: center; justify-content: end; gap: 0.5rem; }
.finishes { margin: 0; flex: 1 1 14rem; display: flex; align-items: center; gap: 0.4rem; color: var(--success); }

.pinned, .begun { display: flex; align-items: center; gap: 0.6rem; margin: 0 0 0.75rem; padding: 0.75rem 1.1rem; border-radius: 14px; background: var(--success-soft); }
.begun { background: var(--dry-wash); }

.pause, .straight-on {
  display: flex;
  align-items: center;
  gap: 0.6rem;
  margin: 0 0 0 2.2rem;
  padding: 1.1rem 0 1.1rem 1rem;
  border-inline-start: 2px dashed var(--input);
  color: var(--muted-foreground);
}
.straight-on { padding-block: 0.6rem; border-inline-start-style: solid; }
.pause.wet { color: var(--rain-ink); border-color: currentColor; }
:is(.pause, .buying, .pinned, .begun, .finishes, .move-note) :global(svg) { flex: none; }

.move-note {
  display: flex;
  align-items: center;
  gap: 0.7rem;
  margin: 0.9rem 0 0;
  padding: 0.9rem 1.2rem;
  border-radius: 14px;
  background: var(--leaf);
  color: white;
  font: 600 1.15rem var(--font-heading);
}

@media (width < 34rem) {
  .steps li { grid-template-columns: 1fr auto; }
  .when { grid-area: 2 / 1; }
  .stage-number { display: none; }
  .pause, .straight-on { margin-inline-start: 1rem; }
}
