.pin {
  position: fixed; translate: -50% -50%; display: grid; place-items: center;
  /* It's as wide as the dial that it stands in for, but never too small to make out. */
  width: max(20px, var(--room) * 0.42); aspect-ratio: 1; border-radius: 50%;
  color: white; background: #1466f0; box-shadow: 0 0 0 1.5px white, 0 1px 6px 2px #000a;
  pointer-events: none;
}
.pin :global(svg) { width: 70%; height: 70%; fill: currentColor; }

/* A finger hides a new pin, so a ring spreads out from under it. */
.pin::after {
  content: ""; position: absolute; inset: -40px; border: 4px solid #7db2ff; border-radius: 50%;
  opacity: 0; animation: spread 0.7s ease-out;
}
@keyframes spread {
  from { scale: 0.3; opacity: 1; }
  60% { opacity: 1; }
}
