.track { cursor: crosshair; touch-action: pan-y; font-size: 0.75rem; white-space: nowrap }
.track:hover { background-color: var(--muted) }
.hint { display: block; text-align: end; color: var(--muted-foreground); line-height: var(--row) }
.stroke { overflow: hidden; border-radius: 3px; background: var(--primary); color: var(--primary-foreground); line-height: 16px; text-align: center }
