.transport { --gap: 6px; flex: none }
.play { width: 5.2rem }
.clock { min-width: 5.4rem; font-size: 1rem; font-variant-numeric: tabular-nums; font-weight: 700; text-align: center }
