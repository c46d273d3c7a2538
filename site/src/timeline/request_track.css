.range {
  height: 7px;
  border-inline: 1px solid var(--hue);
  background: linear-gradient(var(--hue) 0 0) center / 100% 1px no-repeat;
  opacity: 0.55;
}
.bar { height: 10px; border-radius: 3px; background: var(--hue) }
.overdue { height: 10px; background: repeating-linear-gradient(120deg, var(--hue) 0 3px, transparent 0 6px) }
.deadline {
  width: 14px;
  height: 100%;
  background:
    conic-gradient(from -45deg at 50% 100%, var(--failure) 90deg, transparent 0) 50% 2px / 10px 6px no-repeat,
    linear-gradient(var(--failure) 0 0) center / 2px calc(100% - 4px) no-repeat;
}
.response {
  z-index: var(--layer-response);
  width: 18px;
  height: 18px;
  border: 4px solid var(--hue);
  border-radius: 50%;
  background: white;
  box-shadow: 0 1px 4px #0006;
}
.reading {
  z-index: var(--layer-response-time);
  padding: 0 3px;
  border-radius: 3px;
  background: var(--background);
  font-size: 0.75rem;
  font-variant-numeric: tabular-nums;
  font-weight: 600;
  line-height: 1.1;
  white-space: nowrap;
  translate: 12px -50%;
  pointer-events: none;
}
.flipped { translate: calc(-100% - 12px) -50% }
.unsent { padding-inline-start: 6px; color: var(--muted-foreground); font-size: 0.75rem; line-height: var(--row); white-space: nowrap }
