.wire {
  top: calc((var(--first) + 0.5) * var(--row));
  height: calc((var(--last) - var(--first)) * var(--row));
  border-inline-start: 1px solid var(--hue);
  translate: -50% 0;
}
.joint { z-index: 1; width: 12px; height: 12px; min-height: 0; padding: 0; border: 1.5px solid var(--hue); border-radius: 50%; background: var(--background); transition: scale 0.1s }
.joint[aria-pressed="true"] { background: var(--hue) }
/* Two responses may arrive together, and the selected one has to be within reach. */
.front { z-index: 3 }
.joint:hover { scale: 1.35 }
.joint::after { content: ""; position: absolute; inset: -7px }
