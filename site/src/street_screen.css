.report { width: 100%; max-width: 44rem; margin-inline: auto }
article { --gap: 0.5rem }

.verdict {
  display: flex;
  align-items: center;
  gap: 0.75rem;
  max-width: none;
  padding: 1rem 1.25rem;
  border-radius: var(--radius);
  background: var(--water-soft);
  font-size: 1.05rem;
  font-weight: 600;
}
.verdict :global(svg) { flex: none; width: 1.5rem; height: 1.5rem }
.soon { background: var(--dry-soft) }
.off { background: var(--dry); color: var(--background) }

.changed { margin-top: 0.5rem; padding-inline-start: 0.75rem; border-inline-start: 3px solid var(--dry) }
