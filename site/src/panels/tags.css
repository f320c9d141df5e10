p {
  position: fixed; left: 0; margin: 0; padding: 2px 10px; border-radius: 11px;
  /* It stays in the window, and out of the top bar. */
  top: max(66px, var(--y) - 22px);
  translate: clamp(2px, var(--x) - 50%, 100vw - 100% - 2px);
  font-size: 13px; font-weight: 600; line-height: 18px; white-space: nowrap;
  color: #06210f; background: #7dffb0; pointer-events: none;
}
.refused { color: white; background: var(--shut-off); }
.prize { color: #2b1c00; background: var(--gold); box-shadow: 0 0 12px var(--gold); }
