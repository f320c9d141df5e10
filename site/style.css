@import "stet/look";
@palette { color: #f2c14e; gray: cool }

html, body { margin: 0; height: 100%; overflow: hidden; background: #07110f; }
main { color: #eef0e6; }
canvas { position: fixed; inset: 0; width: 100%; height: 100%; touch-action: none; }
.no-gpu { position: fixed; inset: 45% 1rem auto; text-align: center; }
