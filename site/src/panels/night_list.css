h2 { outline: none; }
p { margin: 8px 0; }
b { margin-left: 4px; font-weight: 500; color: var(--gold); }
footer { margin-top: 16px; }

/* The table scrolls sideways in a window that's too narrow, and a row's highlight overhangs it. */
.scroller { margin: 0 -10px; padding: 0 10px; overflow-x: auto; }
table { width: 100%; min-width: 244px; table-layout: fixed; border-collapse: separate; border-spacing: 0; }
th, td { height: auto; padding: 4px; text-align: right; white-space: nowrap; }
:is(th, td):first-child { text-align: left; }
th { position: relative; border: 0; box-shadow: 0 1px var(--input); }
th:nth-child(1) { width: 64px; }
th:nth-child(2) { width: 54px; }
th:nth-child(4) { width: 72px; }

@media (hover: hover) {
  tbody tr:hover { background: var(--hovered); box-shadow: -10px 0 var(--hovered), 10px 0 var(--hovered); }
  table { --hovered: color-mix(in srgb, var(--foreground) 3%, transparent); }
}
