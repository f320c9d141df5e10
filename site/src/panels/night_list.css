h2 { outline: none; }
p { margin: 8px 0; }
b { margin-left: 4px; font-weight: 500; color: var(--gold); }
footer { margin-top: 14px; }
