.wire {
  top: calc((var(--first) + 0.5) * var(--row));
  height: calc((var(--last) - var(--first)) * var(--row));
  border-inline-start: 1px solid var(--hue);
  translate: -50% 0;
}
.joint { z-index: 1; width: 10px; height: 10px; border-radius: 50%; background: var(--hue); box-shadow: 0 0 0 2px var(--background) }
