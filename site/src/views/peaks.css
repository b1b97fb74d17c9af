.quantities { display: grid; grid-template-columns: repeat(auto-fit, minmax(15.5rem, 1fr)); gap: 0.75rem; }
.quantity { display: grid; gap: 0.5rem; }
h3 { font-size: 0.8125rem; font-weight: 600; color: var(--muted-foreground); }

.peak {
  display: grid;
  grid-template: "name verdict" "value chart" "range chart" "when chart" / auto 1fr;
  column-gap: 0.5rem;
  padding: 0.6rem 0.75rem;
  border: 1px solid var(--border);
  border-radius: var(--radius);
}
.peak h4 { grid-area: name; font-size: 0.875rem; }
.peak h4 small { font-size: 0.75rem; font-weight: 500; color: var(--warning); }
.peak .verdict { grid-area: verdict; justify-self: end; }
.peak > svg { grid-area: chart; justify-self: end; width: 100%; max-width: 9.5rem; align-self: center; }
.peak button { grid-area: when; justify-self: start; font-size: 0.8125rem; }
.value { grid-area: value; align-self: end; white-space: nowrap; color: var(--muted-foreground); }
.value strong { font-size: 1.5rem; line-height: 1.1; color: var(--foreground); }
.range { grid-area: range; white-space: nowrap; font-size: 0.8125rem; color: var(--muted-foreground); }

.steady, [data-verdict="steady"] { --tone: var(--success); --tone-soft: var(--success-soft); }
.gapped, [data-verdict="gapped"] { --tone: var(--warning); --tone-soft: var(--warning-soft); }
.shifting, [data-verdict="shifting"] { --tone: var(--shifting); --tone-soft: var(--shifting-soft); }
.sensitive, [data-verdict="sensitive"] { --tone: var(--sensitive); --tone-soft: var(--sensitive-soft); }
.suspect, [data-verdict="suspect"] { --tone: var(--suspect); --tone-soft: var(--suspect-soft); }
.clipped, [data-verdict="clipped"] { --tone: var(--destructive); --tone-soft: var(--destructive-soft); }

.verdict {
  display: inline-flex;
  align-items: center;
  gap: 0.25rem;
  padding: 0.05rem 0.5rem;
  border-radius: 1rem;
  font-size: 0.75rem;
  font-weight: 600;
  white-space: nowrap;
  color: var(--tone);
  background: var(--tone-soft);
}

.peak.sensitive, .peak.suspect, .peak.clipped { border-color: color-mix(in oklab, var(--tone) 45%, transparent); }
.suspect strong, .clipped strong { color: var(--muted-foreground); font-weight: 500; }

rect { fill: var(--secondary); }
polyline { fill: none; stroke: var(--tone); stroke-width: 1.75; stroke-linejoin: round; }
polyline.gentle { stroke-width: 1.25; stroke-dasharray: 3 3; }
circle { fill: var(--tone); stroke: var(--card); stroke-width: 1.5; }
