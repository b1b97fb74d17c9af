.panel :global(:is(td, th)) { height: auto; padding-block: 0.25rem; }
.panel :global(tr:has(.chosen)) { --row-background: var(--selected); font-weight: 600; }
.chosen { margin-inline-end: 0.5rem; }
.panel { --background: var(--card); }
