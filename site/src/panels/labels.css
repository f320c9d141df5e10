ul { margin: 0; list-style: none; pointer-events: none; }
li {
  position: fixed; left: 0; margin: 0; padding: 1px 8px; border-radius: 9px;
  /* It's centered under its heap, unless that would take it out of the window. */
  translate: clamp(2px, var(--x) - 50%, 100vw - 100% - 2px);
  font-size: 11px; line-height: 16px; white-space: nowrap; font-variant-numeric: tabular-nums;
  background: #071114cc;
}
li[data-access="warned"] { background: var(--warned); }
li[data-access="shut_off"] { background: var(--shut-off); }
