ul { margin: 0; padding: 0; list-style: none; }
li { display: flex; align-items: center; gap: 7px; margin: 0; }
.legend { display: flex; gap: 16px; font-size: 13px; color: #b9cbc8; }
.sights { display: grid; gap: 12px; margin: 16px 0; }
.sights li { gap: 14px; }
p + p { margin-top: 10px; }
/* The button has the focus, so in a small window it would scroll the top out of sight with it. */
.text { max-height: calc(100dvh - 13rem); margin: 0 -6px 12px; padding: 0 6px; overflow-y: auto; }
details { margin: 12px 0; }

i { flex: none; width: 18px; height: 10px; border-radius: 50%; }
i[data-sight="invitation"] { height: 3px; background: var(--gold); box-shadow: 0 0 7px 1px var(--gold); }
i[data-sight="warning"] {
  height: 18px; box-shadow: inset 0 0 0 2px #bd94f5;
  background: linear-gradient(#eadcff, #eadcff) center / 10px 3px no-repeat #7637bf;
}
i[data-sight="worker"] { background: radial-gradient(at 35% 30%, #e08a6a, #86260e 60%); }
i[data-sight="scout"] { background: radial-gradient(at 35% 30%, #c0ffff, #25bcc4 60%); }

@media (max-width: 1000px) {
  .legend { display: none; }
}
