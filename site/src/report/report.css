.report { display: flex; flex-direction: column; gap: 10px; height: 100%; padding: 12px 14px; overflow-y: auto; outline: none }
header { --gap: 0; flex-wrap: nowrap }
h2 { margin: 0; font-size: 1.25rem }

.clearance { display: grid; justify-items: center; gap: 6px; margin: 32px 20px; color: var(--muted-foreground); text-align: center }
.clearance :global(svg) { width: 44px; height: 44px; color: var(--steady) }
.clearance b { color: var(--foreground); font-size: 1.1rem }
.clearance.not-yet :global(svg) { color: var(--blink) }
