.spell { height: 14px; border-radius: 3px }
.flag { min-width: 4px; height: 20px; border: 2px solid; border-radius: 5px; color: var(--blink) }
.flag.shift { background: color-mix(in srgb, currentColor 35%, transparent); color: var(--shift) }
.tap {
  z-index: 2;
  display: grid;
  place-items: center;
  width: 22px;
  height: 22px;
  border-radius: 50%;
  background: var(--foreground);
  color: var(--background);
  font-size: 12px;
}
.tap.missed { background: var(--shift) }
.tap-range { height: 2px; background: var(--foreground) }
.miss { min-width: 3px; height: 6px; border-radius: 3px; background: var(--shift) }

/* An end has a tab outside the range, by which it can be caught when your tap is on top of it. */
.range-end { z-index: 1; width: 19px; height: 22px; --ink: linear-gradient(var(--foreground) 0 0) }
.earliest { background: var(--ink) right / 2px 100% no-repeat, var(--ink) center / 100% 8px no-repeat; translate: -100% -50% }
.latest { background: var(--ink) left / 2px 100% no-repeat, var(--ink) center / 100% 8px no-repeat; translate: 0 -50% }
.range-end ~ .tap::after { inset-inline: 0 }
