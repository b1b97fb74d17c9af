.panel :global(:is(td, th)) { height: auto; padding-block: 0.25rem; }
.panel :global(tr:has(.chosen)) { --row-background: var(--selected); font-weight: 600; }
.chosen { margin-inline-end: 0.5rem; }
.remedy { margin-inline-start: 0.5rem; }
.panel :global(tr:not(:has(.chosen))) { --row-background: var(--card); }

/* Titles with a warning in them would push the last column out of sight. */
#trials :global(th *) { height: auto; white-space: normal; text-align: end; }

@media (width < 40rem) {
  #trials :global(:is(td, th)) { padding-inline: 0.25rem; font-size: 0.8125rem; }
  .chosen { display: none; }
}
