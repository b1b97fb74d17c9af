.panel { grid-template-rows: auto 1fr auto; }
.note { min-height: 1.4rem; font-size: 0.8125rem; text-align: center; color: var(--muted-foreground); }

.plan { width: 100%; max-width: 24rem; place-self: center; }
.plan > * { fill: none; stroke-linecap: round; stroke-linejoin: round; vector-effect: non-scaling-stroke; }
.plan text { font-size: 84px; font-weight: 600; text-anchor: middle; dominant-baseline: central; fill: var(--muted-foreground); }
.plan .distance { font-weight: 400; }
.ring { stroke: var(--accent); }
.plan .outer { fill: var(--paper); }

.whole { stroke: var(--foreground); stroke-width: 1.1; transition: opacity 0.2s; }
.following .whole { opacity: 0.3; }
.filled { stroke: var(--warning-mark); stroke-width: 4; }
.at-limit { stroke: var(--destructive); stroke-width: 5; }
.tail { stroke: var(--primary-text); stroke-width: 2.5; }
.plan .here { fill: var(--primary-text); stroke: var(--card); stroke-width: 2; }
.plan .tip { stroke: var(--primary-text); stroke-width: 2; }
.key.tip { width: 0.7rem; height: 0.7rem; border: 2px solid var(--primary-text); border-radius: 50%; }

.sideways { font-size: 0.8125rem; color: var(--muted-foreground); }
h3 { padding-bottom: 0.25rem; font-size: inherit; font-weight: 600; }
h4 { display: flex; align-items: center; gap: 0.35rem; font-size: 0.875rem; color: var(--foreground); }
small { font-size: 0.75rem; font-weight: 500; color: var(--warning); }
article { padding-block: 0.3rem; border-top: 1px solid var(--border); }
.sideways .line { display: flex; flex-wrap: wrap; align-items: baseline; justify-content: space-between; column-gap: 0.5rem; }
.sideways .line:first-child { align-items: center; }
.size strong { font-size: 1.25rem; line-height: 1.1; color: var(--foreground); }
.suspect .size strong, .clipped .size strong { color: var(--muted-foreground); font-weight: 500; }

/* With the page's whole width, the peaks go beside the path. */
@media (46rem <= width < 78rem) {
  .panel { grid-template-columns: repeat(2, minmax(0, 1fr)); }
  .heading { grid-column: 1 / -1; }
  .sideways { grid-area: 2 / 2 / 4; align-self: center; max-width: 24rem; }
}

/* Beside the nine cards, the panel has to be about as tall as they are. */
@media (width >= 78rem) {
  .panel { gap: 0.25rem; }
  .plan { max-width: 15.5rem; }
  .plan text { font-size: 104px; }
}
