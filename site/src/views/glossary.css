dl { display: grid; grid-template-columns: auto 1fr; gap: 0.5rem 0.75rem; margin: 0; font-size: 0.8125rem; }
dt, dd { margin: 0; }
dd { color: var(--muted-foreground); }

@media (width < 30rem) {
  dl { grid-template-columns: 1fr; row-gap: 0.25rem; }
}
