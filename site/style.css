@import "stet/look";

@palette { color: #1657c9; gray: cool }

:root { --font-size: 14px; --spacing: 3.5px }

/* Each of these colors means one thing, wherever it's used. */
:root, .dark {
  --signal: #ffd45e;
  --steady: light-dark(#0c7a52, #5fdba7);
  --blink: light-dark(#a35f00, #ffc15e);
  --shift: light-dark(#c81e5b, #ff8fb0);
  --failure: light-dark(#d92d20, #f97066);
}

/* Each request has a color, which is none of those. */
[data-hue="1"] { --hue: light-dark(#2563eb, #6ea2ff) }
[data-hue="2"] { --hue: light-dark(#0b8f9e, #35cddd) }
[data-hue="3"] { --hue: light-dark(#8b3fd9, #c293ff) }
[data-hue="4"] { --hue: light-dark(#62870f, #b3d956) }
[data-hue="5"] { --hue: light-dark(#8d6240, #d1a681) }
[data-hue="0"] { --hue: light-dark(#566379, #a4b1c7) }
.request-dot { display: inline-block; flex: none; width: 10px; height: 10px; margin-inline: 2px; border-radius: 50%; background: var(--hue) }

/* A track runs from 0 to --span. A stretch on it has --from and --until, and a moment has --at. */
.track {
  position: relative;
  background: linear-gradient(90deg, var(--border) 1px, transparent 0) 0 0 / calc(100% * var(--step) / var(--span));
}
.stretch, .moment { position: absolute; top: 50% }
.stretch {
  left: calc(100% * var(--from) / var(--span));
  width: calc(100% * (var(--until) - var(--from)) / var(--span));
  translate: 0 -50%;
}
.moment { left: calc(100% * var(--at) / var(--span)); translate: -50% -50% }

/* The timeline's layers, from the top down. They decide which dot or handle takes a press. On one
   layer, whatever comes later in the markup is on top, so a range's ends cover the dots, and a later
   request's dot covers an earlier one's. The rest of a track lies below them all.

   A press goes to whatever is seen under it. So on a block's track, each dot and handle is drawn by
   its ::before, above the unseen margins, which are their ::after. The element itself mustn't have
   a z-index or a translate, which would put both on one layer. */
:root {
  --layer-unsaved-warning: 6;
  --layer-ruler: 5;
  /* Two responses may arrive together, and the selected one's dot has to be within reach. */
  --layer-selected-dot: 4;
  --layer-your-tap: 3;
  --layer-range-end: 2;
  --layer-dot: 2;
  --layer-response: 2;
  --layer-response-time: 1;
  --layer-grip: 1;
  --layer-margin: 1;
}

.spell[data-phase="content"] { background: light-dark(#cfdcf1, #2b3c5c) }
.spell[data-phase="error"] { background: var(--failure) }
.spell[data-phase="placeholder"] { background: repeating-linear-gradient(120deg, #f6c453 0 4px, #fbe3a6 0 8px) }

/* A dotted line marks a block that's waiting for its group. It has a ground, to show on a placeholder. */
.held { height: 6px; border-radius: 3px; background: radial-gradient(circle, var(--foreground) 1.4px, transparent 1.9px) right / 6px 6px, var(--background) }

/* A cross marks a run that ends in an error, whatever its tile's color. */
.error-mark {
  --stroke: transparent 41%, var(--cross, var(--foreground)) 43% 57%, transparent 59%;
  background-image: linear-gradient(45deg, var(--stroke)), linear-gradient(-45deg, var(--stroke));
  background-position: center;
  background-repeat: no-repeat;
  background-size: 64% 64%;
}
