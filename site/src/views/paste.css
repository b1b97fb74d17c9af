.sides {
  --code-min-height: min(29rem, 55dvh);
  --code-max-height: min(29rem, 55dvh);
  display: grid;
  grid-template-columns: minmax(0, 1fr) 19rem;
  gap: 1.25rem;
  margin-block: 0.9rem;
}
.sides :global(.drop-zone) { display: block; padding: 0; border: 0; text-align: start; }

.guide, h3 { font-size: 0.8125rem; }
dl { display: block; margin: 0.25rem 0 0.75rem; }
dt { margin-top: 0.35rem; color: var(--foreground); }
dd { margin: 0; line-height: 1.35; color: var(--muted-foreground); }

footer { display: flex; flex-wrap: wrap; gap: 0.5rem; margin-top: 0.9rem; }
.cancel { margin-inline-start: auto; }

@media (width < 48rem) {
  .sides { --code-min-height: 12rem; --code-max-height: 12rem; grid-template-columns: minmax(0, 1fr); }
  .guide { max-height: 24dvh; overflow: auto; }
}
