@import "stet/look";

@palette { color: #1657c9; gray: cool }

:root { --font-size: 14px; --spacing: 3.5px }

/* Each of these colors means one thing, wherever it's used. */
:root, .dark {
  --signal: #ffd45e;
  --steady: light-dark(#0c7a52, #5fdba7);
  --blink: light-dark(#a35f00, #ffc15e);
  --shift: light-dark(#c81e5b, #ff8fb0);
}

.app { display: grid; height: 100dvh }
