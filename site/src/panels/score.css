header {
  position: fixed; inset: 0 0 auto; height: 66px; padding: 0 24px;
  display: flex; align-items: center; gap: 20px;
  background: linear-gradient(#030b0ee0, #030b0ea0 65%, transparent);
  pointer-events: none;
}
hgroup { flex: 1; min-width: 0; }
h1 { font: italic 600 23px/1.15 Georgia, "Iowan Old Style", serif; color: #f6e7c1; white-space: nowrap; }
p { margin: 0; font-size: 13px; line-height: 1.2; color: #b9cbc8; }
/* A notice of a crowd stays in the bar, by taking the place of this line, or on a phone of the title. */
hgroup:has(:global(#crowds)) p { display: none; }
dl { display: flex; gap: 18px; margin: 0; text-align: right; }
dt { font-size: 10px; letter-spacing: 0.08em; text-transform: uppercase; color: #b9cbc8; white-space: nowrap; }
dd { margin: 0; font-size: 20px; line-height: 1.1; font-variant-numeric: tabular-nums; }
dd small { font-size: 0.7em; line-height: 1; color: #b9cbc8; white-space: nowrap; }
.flowing .lit, .gold { color: var(--gold); }
svg { width: 130px; height: 36px; overflow: visible; }
line, polyline { fill: none; vector-effect: non-scaling-stroke; }
line { stroke: #b9cbc8; stroke-dasharray: 2 4; }
polyline { stroke: var(--gold); stroke-width: 2; stroke-linejoin: round; }

@media (max-width: 720px) {
  header { height: auto; padding: 6px 14px; flex-wrap: wrap; gap: 2px 14px; }
  hgroup { flex-basis: 100%; }
  h1 { font-size: 17px; }
  hgroup:has(:global(#crowds)) h1 { position: absolute; opacity: 0; }
  p { display: none; }
  dl { gap: 14px; text-align: left; }
  dd { font-size: 16px; }
  svg { flex: 1; width: 0; height: 28px; }
}
