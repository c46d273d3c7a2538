.causes { display: grid; flex: none; gap: 2px; max-height: 16rem; overflow-y: auto; margin: -3px; padding: 3px }
li { display: flex; align-items: center; gap: 6px }
li :global(svg) { flex: none; color: var(--blink) }
.shift :global(svg) { color: var(--shift) }
.cause { display: flex; flex: 1; align-items: center; justify-content: start; gap: 6px; min-width: 0; padding: 5px 4px; border-radius: 6px; font-size: 0.8125rem; font-weight: 600; text-align: start; white-space: normal; overflow-wrap: anywhere }
.cause:hover { background: var(--muted) }
.cause[aria-pressed="true"] { background: color-mix(in srgb, var(--primary) 14%, transparent) }
small { color: var(--muted-foreground); font-size: 0.75rem; font-weight: 400; white-space: nowrap }
.fix { flex: none; min-width: 6rem }
