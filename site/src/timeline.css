.timeline { display: grid; grid-template-columns: minmax(0, 1fr) minmax(0, 1.4fr); column-gap: 1.5rem }
.days { display: grid; grid-template-columns: repeat(7, 1fr); grid-column: 1 / -1; padding-bottom: 0.375rem }
.days span { text-align: center; font-size: 0.8rem; color: var(--muted-foreground) }

.street {
  display: grid;
  grid-template-columns: subgrid;
  grid-column: 1 / -1;
  align-items: center;
  row-gap: 0.375rem;
  padding-block: 0.5rem;
  border-top: 1px solid var(--border);
  color: inherit;
  text-decoration: none;
}
.street:hover b { color: var(--primary-text); text-decoration: underline }
small { display: block; color: var(--muted-foreground) }
ul, li { margin: 0; padding: 0; list-style: none }
.now { color: var(--dry); font-weight: 600 }

.track {
  position: relative;
  grid-column: 1 / -1;
  height: 1.25rem;
  overflow: hidden;
  border-radius: 4px;
  background: linear-gradient(to left, var(--background) 2px, var(--water-soft) 2px) 0 0 / calc(100% / 7);
}
.past, .bar { position: absolute; inset-block: 0 }
.past { background: var(--muted) }
.bar { min-width: 3px; background: var(--dry) }

@media (min-width: 56rem) {
  .timeline { grid-template-columns: fit-content(16rem) fit-content(20rem) minmax(0, 1fr) }
  .days, .track { grid-column: 3 }
}
