.wire {
  top: calc((var(--first) + 0.5) * var(--row));
  height: calc((var(--last) - var(--first)) * var(--row));
  border-inline-start: 1px solid var(--hue);
  translate: -50% 0;
}
/* The dot that's seen is ::before, and ::after is its margin. style.css says why. */
.dot { width: 12px; height: 12px; min-height: 0; margin: -6px; padding: 0; border: 0; border-radius: 50%; translate: none; transition: box-shadow 0.1s }
.dot::before { content: ""; position: absolute; inset: 0; z-index: var(--layer-dot); border: 1.5px solid var(--hue); border-radius: 50%; background: var(--background) }
.dot::after { content: ""; position: absolute; inset: -6px; z-index: var(--layer-margin) }
.dot[aria-pressed="true"]::before { background: var(--hue) }
.front::before { z-index: var(--layer-selected-dot) }
/* It grows behind its neighbors, so that it hides none of them. */
.dot:hover { box-shadow: 0 0 0 2px var(--hue) }
