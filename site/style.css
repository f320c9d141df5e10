@import "stet/look";
@palette { color: #f2c14e; gray: cool }

html, body { margin: 0; height: 100%; overflow: hidden; background: #07110f; }
main { color: #eef0e6; outline: none; }
canvas { position: fixed; inset: 0; width: 100%; height: 100%; touch-action: none; }
/* A long press pins a door, so a phone mustn't take it for a selection. */
canvas { -webkit-user-select: none; user-select: none; -webkit-touch-callout: none; }
.no-gpu { position: fixed; inset: 45% 1rem auto; text-align: center; }

:root { --gold: #ffcf5c; --warned: #3b1a78e6; --shut-off: #8c2219e6; }

main > footer {
  position: fixed; inset: auto 0 0; height: 66px; padding: 6px 24px 0;
  display: flex; align-items: center; gap: 20px; font-size: 14px;
  background: linear-gradient(transparent, #030b0ea0 35%, #030b0ee0);
}

.tools { display: flex; gap: 2px; }
.tools > .named { width: auto; margin-right: 6px; padding: 0 12px; border: 1px solid #ffcf5c80; color: var(--gold); }
.tools [aria-pressed="true"] { color: var(--gold); }

@media (max-width: 720px) {
  main > footer { padding: 6px 6px 0 14px; gap: 6px; font-size: 12px; }
  /* The buttons get narrower with the window, so that the forecast keeps its room. */
  .tools { gap: 0; }
  .tools > button { min-width: 0; width: min(10vw, 44px); }
  .tools > .named { margin: 0; padding: 0 6px; font-size: 12px; }
}

/* All four of the list's columns have to fit a phone. */
#nights { max-width: min(21rem, 100vw - 2rem); }

/* The morning shows through, round the card. */
#dawn::backdrop { background: #0002; }
