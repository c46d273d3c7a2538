.misses { display: grid; flex: none; gap: 4px; max-height: 9rem; overflow-y: auto; font-size: 0.8125rem }
.misses:empty { display: none }
.tally { display: grid; grid-template-columns: 23px minmax(0, 1fr); overflow-wrap: anywhere; content-visibility: auto; contain-intrinsic-block-size: auto 2.4rem }
.tally :global(svg) { margin: 3px 0 0 4px; color: var(--muted-foreground) }
p { margin: 0 }
b { font-weight: 600 }
.bad { color: var(--shift) }
small, ul { color: var(--muted-foreground); font-size: 0.75rem }
ul { display: flex; flex-wrap: wrap; grid-column: 2; gap: 0 14px; margin: 0; padding: 0; list-style: none }
