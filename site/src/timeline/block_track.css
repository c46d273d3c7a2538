.spell { height: 14px; border-radius: 3px }
.flag { min-width: 4px; height: 20px; border: 2px solid; border-radius: 5px; color: var(--blink) }
.flag.shift { background: color-mix(in srgb, currentColor 35%, transparent); color: var(--shift) }
.tap {
  z-index: 2;
  display: grid;
  place-items: center;
  width: 22px;
  height: 22px;
  border-radius: 50%;
  background: var(--foreground);
  color: var(--background);
  font-size: 12px;
}
