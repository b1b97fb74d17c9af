.chart { position: relative; --gutter: 2.9rem; display: grid; grid-template-columns: minmax(0, 1fr); align-content: start; }
.lane { position: relative; min-width: 0; }

.caption { display: flex; align-items: center; gap: 0.5rem; height: 1.6rem; font-size: 0.8125rem; white-space: nowrap; }
.reading { margin-left: auto; font-weight: 600; color: var(--primary-text); }
.peak-value { color: var(--muted-foreground); }

.scale, .axis { font-size: 0.6875rem; line-height: 1; color: var(--muted-foreground); }
.scale {
  position: absolute;
  inset: 1.6rem 100% 0 auto;
  display: grid;
  align-content: space-between;
  justify-items: end;
  padding-right: 0.4rem;
}
.axis { position: relative; height: 1.5rem; margin-left: var(--gutter); }
.axis span { position: absolute; top: 0.35rem; translate: -50%; white-space: nowrap; }
.legend { min-height: 2rem; margin: 0 7rem 0 var(--gutter); }
.keys { margin: 0 7rem 0 var(--gutter); font-size: 0.8125rem; color: var(--muted-foreground); }
.zoom { position: absolute; right: -0.5rem; bottom: -0.5rem; }

.lane > svg { display: block; width: 100%; height: 6.1rem; border-radius: 4px; background: var(--paper); }
path { fill: none; stroke-linejoin: round; vector-effect: non-scaling-stroke; }
path.grid { stroke: var(--border); }
path.trace { stroke: var(--foreground); stroke-width: 1.1; }
path.drift { stroke: var(--drift); stroke-width: 1.1; }
path.band { fill: var(--band); }
path.rest { fill: var(--rest); }
path.trimmed { fill: var(--trimmed); }

/* The outline keeps a mark visible even when it's far narrower than a pixel. */
path.filled { fill: var(--filled); stroke: var(--warning-mark); }
path.at-limit { fill: var(--at-limit); stroke: var(--at-limit); stroke-width: 2; }

@media (pointer: coarse) {
  .keys { display: none; }
}

@media (width < 40rem) {
  .chart { --gutter: 2.3rem; }
  .caption { gap: 0.3rem; font-size: 0.75rem; }
  .legend { margin-left: 0; }
}
