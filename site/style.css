@import "stet/look";

@palette { color: #0d7482; gray: warm }

:root {
  --radius: 8px;
  --shifting: light-dark(#2456b3, #93b8ff);
  --shifting-soft: light-dark(#e8effd, #1c2a45);
  --sensitive: light-dark(#9a1f8f, #f3a3e9);
  --sensitive-soft: light-dark(#fbe9f8, #40203d);
  --suspect: light-dark(#a83c05, #ffab7a);
  --suspect-soft: light-dark(#ffebdd, #44261a);
  --paper: light-dark(#fcfaf6, #161514);
  --band: light-dark(#17a3b566, #2cc5d866);
  --drift: light-dark(#a99bd6, #7d6fb0);
  --rest: light-dark(#2f9e4426, #5fd37a26);
  --trimmed: light-dark(#dcd7ceb3, #34312eb3);
  --filled: light-dark(#f5a62355, #f5b84a55);
  --at-limit: light-dark(#e5322d99, #ff6b6199);
  font-variant-numeric: tabular-nums;
}

html, body { background: light-dark(#f5f2ec, #121110); }
p, h2, h3, h4 { margin: 0; }

.masthead, main { max-width: 88rem; margin-inline: auto; padding-inline: clamp(0.75rem, 2vw, 1.75rem); }
.masthead { display: flex; flex-wrap: wrap; align-items: center; gap: 0.6rem 1.25rem; padding-block: 0.9rem; }
.masthead .actions { display: flex; flex-wrap: wrap; gap: 0.5rem; margin-inline-start: auto; }
.masthead .name { display: flex; align-items: center; gap: 0.5rem; font-size: 1.05rem; font-weight: 700; }
.masthead .name svg { width: 1.9rem; height: 1.9rem; padding: 0.3rem; border-radius: var(--radius); color: var(--primary-foreground); background: var(--primary); }

main { display: grid; grid-template-columns: minmax(0, 1fr); gap: 0.9rem; padding-bottom: 2.5rem; }
.record { display: flex; flex-wrap: wrap; align-items: baseline; gap: 0 1rem; }
.record h1 { font-size: 1.4rem; overflow-wrap: anywhere; }

.results, .tables, .tables .side { display: grid; grid-template-columns: minmax(0, 1fr); gap: 0.9rem; }

@media (width >= 78rem) {
  .results { grid-template-columns: minmax(0, 1fr) 22rem; }
  .tables { grid-template-columns: repeat(2, minmax(0, 1fr)); }
}

.tables .side { grid-template-rows: 1fr auto; }
main > footer { font-size: 0.8125rem; text-align: center; }

.panel {
  display: grid;
  grid-template-columns: minmax(0, 1fr);
  align-content: start;
  gap: 0.8rem;
  padding: 1rem 1.1rem;
  border: 1px solid var(--border);
  border-radius: 12px;
  background: var(--card);
}
.panel .heading { display: flex; flex-wrap: wrap; align-items: center; justify-content: space-between; gap: 0.5rem; min-height: 2rem; }
.panel h2 { font-size: 1.05rem; }

/* A legend, and the swatches in it. */
.legend { display: flex; flex-wrap: wrap; gap: 0.2rem 1rem; font-size: 0.8125rem; color: var(--muted-foreground); }
.legend > span { display: inline-flex; align-items: center; gap: 0.35rem; }
.key { flex: none; width: 1.1rem; height: 0.65rem; border-radius: 2px; }
.key.line { height: 0; border-top: 2px solid var(--foreground); border-radius: 0; }
.key.dashed { border-top-style: dashed; }
.key.drift { border-color: var(--drift); }
.key.dot { width: 0.5rem; height: 0.5rem; border-radius: 50%; background: var(--foreground); }
.key.band { background: var(--band); }
.key.rest { background: var(--rest); }
.key.trimmed { background: var(--trimmed); }
.key.filled { background: var(--filled); outline: 1px solid var(--warning-mark); }
.key.at-limit { background: var(--at-limit); }
.key.tolerance { background: var(--accent); }

dialog.paste { width: min(62rem, 100vw - 1.5rem); max-width: none; }

@media (width < 40rem) {
  .masthead .segmented { width: 100%; overflow-x: auto; }
  .masthead .segmented button { flex: 1 0 auto; padding-inline: 0.4rem; font-size: 0.8125rem; }
  .masthead .actions { width: 100%; gap: 0.35rem; }
  .masthead .actions button { flex: 1; padding-inline: 0.5rem; }
  .masthead .actions svg { display: none; }
  .panel { padding-inline: 0.7rem; }
}
