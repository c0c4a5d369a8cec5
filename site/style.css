@import "stet/look";

@palette { color: #b4471f; gray: warm }

:root {
  --font-heading: "Iowan Old Style", "Palatino Linotype", Palatino, Georgia, "Liberation Serif", serif;
  --font-size: 15px;
  --radius: 10px;

  --paper: light-dark(#faf6ef, #171412);
  --murram: #b4471f;
  --leaf: #2c6e49;
  --rain-wash: light-dark(#d8e8f4, #1f3446);
  --rain-ink: light-dark(#245d89, #8fc1e8);
}

body { background: var(--paper); }

.masthead, main { max-width: 74rem; margin-inline: auto; padding-inline: clamp(1rem, 3vw, 2rem); }
main { padding-bottom: 5rem; }
main, .tab-body { display: grid; grid-template-columns: minmax(0, 1fr); gap: 1.75rem; }
main h2 { font: 700 1.45rem var(--font-heading); margin: 0 0 0.75rem; }

.masthead { display: flex; align-items: center; gap: 0.5rem; padding-block: 0.9rem 0.5rem; }
.masthead .brand { display: flex; align-items: center; gap: 0.6rem; margin-inline-end: auto; line-height: 1.15; }
.masthead .brand svg { width: 1.4rem; height: 1.4rem; }
.masthead .brand strong { font: 700 1.25rem / 1.1 var(--font-heading); }
.masthead .brand small { display: block; font: 400 0.8rem var(--font-sans); color: var(--muted-foreground); }

.panel { padding: 1rem 1.1rem; border: 1px solid var(--border); border-radius: 14px; background: var(--card); }

dialog h2 { font: 700 1.4rem var(--font-heading); }
.wide-dialog { width: min(46rem, 100vw - 1.5rem); max-width: none; }
.buttons { display: flex; flex-wrap: wrap; justify-content: end; gap: 0.5rem; margin-top: 1.25rem; }

@media print {
  .buttons, button { display: none; }
}
