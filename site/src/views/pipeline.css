.pipeline :global([role="tablist"]) { display: flex; gap: 0.25rem; overflow-x: auto; border: 0; box-shadow: none; }
.pipeline :global([role="tab"]) {
  flex: 1 0 auto;
  justify-content: start;
  height: auto;
  margin: 0;
  padding: 0.45rem 0.6rem;
  border: 0;
  border-radius: var(--radius);
  background: var(--muted);
  box-shadow: none;
  outline-offset: -2px;
}
.pipeline :global([role="tab"]:hover) { background: var(--secondary); }
.pipeline :global([role="tab"][aria-selected="true"]) { background: var(--selected); }
.pipeline :global([role="tabpanel"]) { margin: 0; padding: 0; }

.step { display: grid; grid-template-columns: auto auto; column-gap: 0.55rem; align-items: center; line-height: 1.25; text-align: start; }
.step span { font-weight: 600; color: var(--foreground); }
.step small { font-size: 0.75rem; font-weight: 400; }
.step b {
  grid-row: span 2;
  display: grid;
  place-items: center;
  width: 1.6rem;
  height: 1.6rem;
  border-radius: 50%;
  font-size: 0.8125rem;
  background: var(--accent);
}
.pipeline :global([aria-selected="true"]) b { color: var(--primary-foreground); background: var(--primary); }

.workbench { display: grid; grid-template-columns: 16rem minmax(0, 1fr); gap: 1.25rem; }

@media (width < 52rem) {
  .workbench { display: flex; flex-direction: column-reverse; }
}

/* Where seven titles won't fit, only the chosen step shows its own. */
@media (width < 66rem) {
  .pipeline :global([role="tablist"]) { gap: 0.15rem; }
  .pipeline :global([role="tab"]) { justify-content: center; min-width: 0; padding-inline: 0.2rem; }
  .pipeline :global([aria-selected="false"]) .step { position: relative; column-gap: 0; }
  .pipeline :global([aria-selected="false"]) .step :is(span, small) { position: absolute; width: 1px; overflow: hidden; opacity: 0; }
}
