.settings { display: grid; align-content: start; gap: 0.85rem; padding-top: 0.25rem; font-size: 0.875rem; }
.about { line-height: 1.45; color: var(--muted-foreground); }
label { margin: 0; }
button.link { justify-self: start; }

.facts { display: grid; grid-template-columns: 1fr auto; gap: 0.2rem 0.5rem; margin: 0; }
.facts dt { margin: 0; font-weight: 400; }
.facts dd { margin: 0; font-weight: 600; text-align: end; }

.split-line { display: flex; justify-content: space-between; }
input[type="range"] { width: 100%; }
.segmented { display: flex; width: 100%; }
.segmented button { flex: 1; }

.compass { width: 11rem; justify-self: center; }
.compass circle, .cross { fill: var(--paper); stroke: var(--accent); }
.compass text { font-size: 10px; font-weight: 600; text-anchor: middle; dominant-baseline: central; fill: var(--muted-foreground); }
.needle path { fill: none; stroke: var(--primary-text); stroke-width: 2; stroke-linecap: round; stroke-linejoin: round; }
.needle text { fill: var(--primary-text); }
