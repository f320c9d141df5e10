@import "stet/look";
@palette { color: #f2c14e; gray: cool }

html, body { margin: 0; height: 100%; overflow: hidden; background: #07110f; }
main { color: #eef0e6; }
canvas { position: fixed; inset: 0; width: 100%; height: 100%; touch-action: none; }
.no-gpu { position: fixed; inset: 45% 1rem auto; text-align: center; }

:root { --gold: #ffcf5c; --warned: #3b1a78e6; --shut-off: #8c2219e6; }

main > footer {
  position: fixed; inset: auto 0 0; height: 66px; padding: 6px 24px 0;
  display: flex; align-items: center; gap: 20px; font-size: 14px;
  background: linear-gradient(transparent, #030b0ea0 35%, #030b0ee0);
}

.tools { display: flex; gap: 2px; }
.tools [aria-pressed="true"] { color: var(--gold); }

@media (max-width: 720px) {
  main > footer { padding: 6px 6px 0 14px; gap: 6px; font-size: 12px; }
}
