@import "stet/look";

@palette { color: #b4471f; gray: warm }

:root {
  --font-heading: "Iowan Old Style", "Palatino Linotype", Palatino, Georgia, "Liberation Serif", serif;
  --font-size: 15px;
  --radius: 10px;

  --paper: light-dark(#faf6ef, #171412);
  --murram: #b4471f;
  --leaf: #2c6e49;
  --dry-wash: light-dark(#f8efd9, #2c261d);
  --rain-wash: light-dark(#d8e8f4, #1f3446);
  --rain-ink: light-dark(#245d89, #8fc1e8);
}

html, body { background: var(--paper); }

.masthead, main { max-width: 74rem; margin-inline: auto; padding-inline: clamp(1rem, 3vw, 2rem); }
main { padding-bottom: 5rem; }
main, .tab-body { display: grid; grid-template-columns: minmax(0, 1fr); gap: 1.75rem; }
main h2 { font: 700 1.45rem var(--font-heading); margin: 0 0 0.75rem; }

.masthead { display: flex; align-items: center; gap: 0.5rem; padding-block: 0.9rem 0.5rem; }
.masthead .brand { display: flex; align-items: center; gap: 0.6rem; margin-inline-end: auto; line-height: 1.15; }
.masthead .brand svg { width: 1.4rem; height: 1.4rem; }
.masthead .brand strong { font: 700 1.25rem / 1.1 var(--font-heading); }
.masthead .brand small { display: block; font: 400 0.8rem var(--font-sans); color: var(--muted-foreground); }

@media (width < 30rem) {
  .masthead { gap: 0.25rem; }
  .masthead .brand small { display: none; }
}

.panel { padding: 1rem 1.1rem; border: 1px solid var(--border); border-radius: 14px; background: var(--card); }
.panel tr { --row-background: var(--card); }
.panel:has(table) { margin-inline: 0; padding-block: 0.4rem; }

/* A cell clips what's outside it, and an edit button touches its edge. */
.panel td button:focus-visible { outline-offset: -2px; }

.panel.list small { white-space: normal; }

dialog h2 { font: 700 1.4rem var(--font-heading); }
.wide-dialog { width: min(46rem, 100vw - 1.5rem); max-width: none; }
.buttons { display: flex; flex-wrap: wrap; justify-content: end; gap: 0.5rem; margin-top: 1.25rem; }

.tab-bar { display: flex; flex-wrap: wrap; align-items: center; gap: 0.25rem 1rem; border-bottom: 1px solid var(--border); }
.tab-bar [role="tablist"] { flex: 1 1 20rem; margin: 0; border: 0; box-shadow: none; }
.tab-body { padding: 0; }
.move-status { display: flex; align-items: center; gap: 0.5rem; margin: 0; min-height: 2rem; }

.intro { display: flex; flex-wrap: wrap; align-items: end; gap: 0.75rem; margin-bottom: 1rem; }
.intro > :first-child { flex: 1 1 20rem; }
.intro h2 { margin-bottom: 0.2rem; }
.intro p { max-width: 44rem; margin: 0; color: var(--muted-foreground); }

.fields { display: grid; grid-template-columns: repeat(auto-fit, minmax(11rem, 1fr)); gap: 0.9rem 1.25rem; align-items: end; }
.fields input:not([type="checkbox"]), .fields select { width: 100%; }
.fields > label:has([type="checkbox"]) { padding-bottom: 0.45rem; }

.form-dialog .field-error { font-size: 0.875rem; }
.fields > .field-error { grid-column: 1 / -1; margin-top: -0.75rem; }

/* Where fields are side by side, a problem goes under their row, so that they stay in line. */
@media (width >= 28rem) {
  .fields > .field-error { order: 1; }
}

.form-dialog { width: min(38rem, 100vw - 1.5rem); max-width: none; }
.form-dialog form { max-width: none; gap: 0.9rem; }
.form-dialog .buttons { margin-top: 0.25rem; }
.remove { margin-inline-end: auto; color: var(--destructive); }

@media screen {
  .tab-bar { position: sticky; top: 0; z-index: 5; background: var(--paper); }
}

.titled { padding-block: 0.2rem; white-space: normal; overflow-wrap: anywhere; }
.titled small { display: block; font-weight: 400; color: var(--muted-foreground); }

@media print {
  html, body { background: none; }
  .buttons, button:not(.bar), .tab-bar { display: none !important; }

  /* A materials list is printed alone, without blank sheets for the page behind it. */
  body:has(:modal) :not(:modal, :modal *, :has(:modal)) { display: none !important; }
}
