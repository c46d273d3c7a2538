.failures { flex: 0 1 auto; min-height: 9rem; max-height: 80dvh }
.finding { color: var(--blink); font-size: 0.75rem; font-weight: 600; overflow-wrap: anywhere }
.shift { color: var(--shift) }
.delays { display: flex; flex-wrap: wrap; gap: 0 8px; color: var(--muted-foreground); font-size: 0.75rem; overflow-wrap: anywhere }
.delays b { color: var(--foreground); font-weight: 500 }
.delays :global(.request-dot) { width: 7px; height: 7px; margin-inline: 0 3px }
.failures :global(td + td), .failures :global(th + td), .failures :global(th + th) { padding-inline-start: 0 }
.pages { flex: none; align-self: center }
.share { font-size: 0.75rem; font-weight: 600; white-space: normal }
/* The story gives way, so that the share stays in sight in a narrow pane. */
.failures :global(td.wrap) { min-width: 0; padding-inline-end: 4px }
/* An edit can change every line of every run, so those out of sight aren't laid out. */
.story { content-visibility: auto; contain-intrinsic-block-size: auto 5rem }
/* That puts the story above the link that covers its row, which still has to get the clicks. */
.story { pointer-events: none }
.story :global(button) { pointer-events: auto }
/* A run may be taller than the list, whose number and share have to be seen beside its first line. */
.failures :global(td) { vertical-align: top }
