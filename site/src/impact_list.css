.impact {
  --edge: var(--dry);
  --tint: var(--dry-soft);
  border-inline-start: 4px solid var(--edge);
  padding-inline-start: 1rem;
}
.by-overlap { --edge: var(--overlap); --tint: var(--overlap-soft) }
p { color: var(--muted-foreground) }
ul { display: flex; flex-wrap: wrap; gap: 0.375rem; margin: 0.5rem 0 0; padding: 0; list-style: none }
li { margin: 0; padding: 0.125rem 0.625rem; border-radius: 1rem; background: var(--tint) }
