.earlier-screens { width: min(24rem, 85vw); margin-top: 4px; padding-top: 4px; border-top: 1px solid var(--border) }
.earlier-screens > small { display: block; padding: 4px 8px }
span { flex: 1; min-width: 0; overflow: hidden; text-overflow: ellipsis; white-space: nowrap }
small { color: var(--muted-foreground); font-size: 0.75rem; white-space: nowrap }
