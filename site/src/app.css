.app { display: flex; flex-direction: column; height: 100dvh }
/* It holds all of a page that scrolls, so that a warning can stick to the top. */
.app:has(> :global(.compact)) { height: auto }
