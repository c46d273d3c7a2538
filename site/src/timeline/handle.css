div { cursor: ew-resize; touch-action: none }
/* A handle is easier to catch than it looks. */
div::after { content: ""; position: absolute; inset: -4px }
.beyond { opacity: 0.4 }
