.track { cursor: crosshair; touch-action: pan-y; font-size: 0.75rem; white-space: nowrap }
.track:hover { background-color: var(--muted) }
/* These replace each other, and the page stops hearing of a touch whose element has been removed. */
.hint, .stroke { pointer-events: none }
.hint { display: block; text-align: end; color: var(--muted-foreground); line-height: var(--row) }
.stroke { overflow: hidden; border-radius: 3px; background: var(--primary); color: var(--primary-foreground); line-height: 16px; text-align: center }
