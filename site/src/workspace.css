.large { flex: 1; min-height: 0 }
.top { display: grid; grid-template: minmax(0, 1fr) / minmax(0, 1fr) 300px; height: 100% }

.compact { display: grid; grid-template-columns: repeat(2, minmax(0, 1fr)); grid-template-rows: min(44vw + 140px, 520px) }
.compact > :global(*) { border-bottom: 1px solid var(--border) }
.compact > :global(.stage), .compact > :global(.timeline) { grid-column: 1 / -1 }

@media (width < 720px) {
  .compact { grid-template-columns: minmax(0, 1fr) }
}
