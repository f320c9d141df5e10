p { flex: 1; margin: 0; line-height: 1.25; font-variant-numeric: tabular-nums; }
b { font-weight: 600; }
.bad { color: #ff8f82; }
.good { color: var(--gold); }
