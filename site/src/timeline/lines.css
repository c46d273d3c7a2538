.line { display: grid; grid-template-columns: var(--names) minmax(0, 1fr); height: var(--row); padding-inline-end: var(--end) }
.name { display: flex; align-items: center; justify-content: start; gap: 7px; min-width: 0; padding: 0 6px 0 28px; white-space: nowrap; font-size: 0.8125rem }
.line.selected { background: color-mix(in srgb, var(--primary) 9%, transparent) }
.name[aria-pressed="true"] { background: none; font-weight: 700 }
.name:hover { color: var(--primary-text) }
.name span { overflow: hidden; text-overflow: ellipsis; white-space: nowrap }
.name :global(svg) { flex: none; color: var(--muted-foreground) }
.add:enabled, .add:enabled :global(svg) { color: var(--primary-text) }
.last-request { box-shadow: inset 0 -1px var(--border) }

/* The sortable list's rows are cards by default, but these have to line up with the ruler. */
.blocks { gap: 0 }
.blocks :global(.sortable-row) { position: relative; display: block; padding: 0; border: 0; border-radius: 0; background: var(--background) }
.blocks :global(.sortable-handle) { position: absolute; top: 0; left: 2px; z-index: var(--layer-grip); width: 24px; height: var(--row); margin: 0; padding: 4px 6px; scale: 0.8 }
