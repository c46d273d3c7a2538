.report { display: flex; flex-direction: column; gap: 10px; height: 100%; padding: 12px 14px; overflow-y: auto; outline: none }
header { --gap: 0; flex-wrap: nowrap }
h2 { margin: 0; font-size: 1.25rem }

.tiles { display: grid; grid-template-columns: repeat(25, 1fr); gap: 2px; max-width: 560px }
.tiles i { aspect-ratio: 1; border-radius: 35% 35% 15% 15%; cursor: pointer; transition: background-color 0.4s }
.tiles i:hover, .tiles .current { outline: 2px solid var(--foreground) }
[data-verdict="steady"] { background: light-dark(#b7e4cf, #1f5a44) }
[data-verdict="flicker"] { background: #f5ac2e }
[data-verdict="shift"] { background: light-dark(#d6175c, #f0487f) }
.key { display: flex; flex-wrap: wrap; gap: 2px 14px; margin: 0; padding: 0; color: var(--muted-foreground); font-size: 0.75rem }
.key li { display: flex; align-items: center; gap: 5px }
.key i { width: 9px; height: 9px; border-radius: 2px }

.clearance { display: grid; justify-items: center; gap: 6px; margin: 32px 20px; color: var(--muted-foreground); text-align: center }
.clearance :global(svg) { width: 44px; height: 44px; color: var(--steady) }
.clearance b { color: var(--foreground); font-size: 1.1rem }
.clearance.withheld :global(svg) { color: var(--blink) }
