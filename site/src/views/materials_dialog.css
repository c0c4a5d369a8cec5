h3 { display: flex; flex-wrap: wrap; align-items: center; gap: 0.3rem 0.6rem; margin: 1.25rem 0 0.4rem; font-size: 1rem; }

.totals { display: grid; grid-template-columns: 1fr; gap: 0.25rem; margin: 1.25rem 0 0; }
.totals div { display: flex; justify-content: space-between; gap: 1rem; }
.totals :is(dt, dd) { margin: 0; color: inherit; font-size: 1rem; }
.totals dd { white-space: nowrap; }
.totals .ahead { margin-top: 0.5rem; }
.totals :is(.ahead, div:last-child) > * { font-weight: 700; }
