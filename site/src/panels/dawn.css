h2 { outline: none; }
p { margin: 8px 0; }
.result b { font-size: 34px; font-weight: 600; line-height: 1.1; }
.won { color: var(--gold); }
footer { margin-top: 18px; }
