.spell { height: 14px; border-radius: 3px }
.flag { min-width: 4px; height: 20px; border: 2px solid; border-radius: 5px; color: var(--blink) }
.flag.shift { background: color-mix(in srgb, currentColor 35%, transparent); color: var(--shift) }
.tap-range { height: 2px; background: var(--foreground) }
.miss { min-width: 3px; height: 6px; border-radius: 3px; background: var(--shift) }

/* The handle that's seen is ::before, and handle.css gives it a margin. style.css says why. */
.tap, .range-end { height: 22px; margin-top: -11px; translate: none; --margin-y: 2px }
.tap::before, .range-end::before { content: ""; position: absolute; inset: 0; background: var(--foreground) }

.tap { display: grid; place-items: center; width: 22px; margin-left: -11px; border-radius: 50%; color: var(--background); font-size: 12px }
.tap::before, .tap > :global(svg) { z-index: var(--layer-your-tap); border-radius: 50% }
.tap.missed::before { background: var(--shift) }

/* An end has a tab outside the range, by which it can be caught when your tap is on top of it. */
.range-end { width: 19px }
.range-end::before { z-index: var(--layer-range-end); clip-path: polygon(0 0, 2px 0, 2px 7px, 100% 7px, 100% 15px, 2px 15px, 2px 100%, 0 100%) }
.earliest { margin-left: -19px }
.earliest::before { scale: -1 1 }
.range-end ~ .tap { --margin-x: 0px }
