.hero { display: grid; grid-template-columns: minmax(0, 5fr) minmax(0, 8fr); gap: 1.25rem 2.5rem; align-items: center; }
.plan-columns { display: grid; grid-template-columns: minmax(0, 7fr) minmax(0, 5fr); gap: 2rem 2.5rem; align-items: start; }

@media (width < 58rem) {
  .hero, .plan-columns { grid-template-columns: minmax(0, 1fr); }

  /* In one column, the calendar comes before the stages and the chart after them. */
  .plan-columns aside { display: contents; }
  aside > :global(:first-child) { order: -1; }
}

aside, .work { display: grid; grid-template-columns: minmax(0, 1fr); gap: 1.5rem; }

@media screen and (width >= 58rem) {
  aside { position: sticky; top: 4rem; max-height: calc(100dvh - 5rem); overflow: hidden auto; }
}
