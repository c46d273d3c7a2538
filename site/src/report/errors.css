.errors { flex: none; font-size: 0.8125rem }
p { margin: 0 }
i { display: inline-block; width: 13px; height: 13px; margin-inline: 4px 6px; border-radius: 3px; background-color: var(--muted); vertical-align: -2px }
b { font-weight: 600 }
small { color: var(--muted-foreground); font-size: 0.75rem; white-space: nowrap }
.over b, .over small { color: var(--failure) }
ul { display: flex; flex-wrap: wrap; gap: 0 14px; max-height: 4.5rem; margin: 0; padding: 0 0 0 23px; overflow-y: auto; list-style: none; color: var(--muted-foreground); font-size: 0.75rem; overflow-wrap: anywhere }
