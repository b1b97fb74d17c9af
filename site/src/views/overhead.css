.panel { grid-template-rows: auto 1fr auto; }
.note { min-height: 1.4rem; font-size: 0.8125rem; text-align: center; color: var(--muted-foreground); }

.plan { width: 100%; max-width: 24rem; place-self: center; }
.plan > * { fill: none; stroke-linecap: round; stroke-linejoin: round; vector-effect: non-scaling-stroke; }
.plan text { font-size: 84px; font-weight: 600; text-anchor: middle; dominant-baseline: central; fill: var(--muted-foreground); }
.plan .distance { font-weight: 400; }
.ring { stroke: var(--accent); }
.plan .outer { fill: var(--paper); }

.whole { stroke: var(--foreground); stroke-width: 1.1; transition: opacity 0.2s; }
.following .whole { opacity: 0.3; }
.filled { stroke: var(--warning-mark); stroke-width: 4; }
.at-limit { stroke: var(--destructive); stroke-width: 5; }
.tail { stroke: var(--primary-text); stroke-width: 2.5; }
.plan .here { fill: var(--primary-text); stroke: var(--card); stroke-width: 2; }
