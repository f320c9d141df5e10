p { display: flex; flex-wrap: wrap; gap: 1px 6px; margin: 0; }
b {
  padding: 0 8px; border-radius: 9px; font-size: 14px; font-weight: 500; line-height: 18px;
  color: white; white-space: nowrap; font-variant-numeric: tabular-nums;
}
b[data-cause="warned"] { background: var(--warned); }
b[data-cause="shut_off"] { background: var(--shut-off); }

/* There's room for just one line. */
@media (max-width: 720px) {
  p { flex-wrap: nowrap; gap: 4px; }
  b { padding: 0 6px; font-size: min(14px, 4vw); line-height: 20px; }
}
