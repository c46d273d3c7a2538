div { cursor: ew-resize; touch-action: none }
/* An unseen margin makes a handle easier to catch. One that's in a crowd can ask for less. */
div::after { content: ""; position: absolute; inset: calc(-1 * var(--margin-y, 4px)) calc(-1 * var(--margin-x, 4px)); z-index: var(--layer-margin) }
.beyond { opacity: 0.4 }
