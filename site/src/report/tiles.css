.tiles { display: grid; grid-template-columns: repeat(var(--columns), 1fr); gap: 2px; max-width: 560px }
.tiles button { min-width: 0; min-height: 0; aspect-ratio: 1; padding: 0; border-radius: 35% 35% 15% 15%; transition: background-color 0.4s }
.tiles button:hover, .tiles .current { box-shadow: 0 0 0 2px var(--foreground) }
.tiles button:focus-visible { z-index: 1 }
[data-verdict="steady"] { background-color: light-dark(#b7e4cf, #1f5a44) }
[data-verdict="flicker"] { background-color: #f5ac2e }
[data-verdict="shift"] { background-color: #f79bbd }
[data-verdict="miss"] { background-color: light-dark(#d6175c, #f0487f) }
[data-verdict="flicker"], [data-verdict="shift"], [data-verdict="miss"] { --cross: #0b0b0b }
.key { display: flex; flex-wrap: wrap; gap: 2px 14px; margin: 0; padding: 0; color: var(--muted-foreground); font-size: 0.75rem }
.key li { display: flex; align-items: center; gap: 5px }
.key i { width: 9px; height: 9px; border-radius: 2px }
/* The two kinds of move have like colors, so a miss has its own shape too. */
.tiles [data-verdict="miss"], .key [data-verdict="miss"] { border-radius: 50% }
