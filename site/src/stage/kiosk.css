/* A kiosk is 400 of its own pixels wide, so one of those is 0.25cqw. */
.stand { container-type: size; display: grid; place-items: center; min-height: 0; padding: 7px }
.screen {
  --airline: #1657c9;
  --row-height: 44;
  --notes: calc(var(--rows) * var(--row-height));
  --width: min(100cqw, 100cqh * 400 / (var(--tall) + var(--notes)));
  container-type: inline-size;
  position: relative;
  width: var(--width);
  margin-bottom: calc(var(--width) * var(--notes) / 400);
  aspect-ratio: 400 / var(--tall);
  border-radius: 8px;
  background: #edf1f7;
  box-shadow: 0 0 0 5px #04080f, 0 0 0 7px var(--bezel, #33425f), 0 14px 36px #0008;
  color: #14213d;
  line-height: 1.2;
  user-select: none;
}
.slot {
  position: absolute;
  inset: calc(var(--top) * 0.25cqw) 4cqw auto;
  height: calc(var(--height) * 0.25cqw);
  overflow: hidden;
  border-radius: 0.6em;
  cursor: pointer;
  font-size: 4.6cqw;
}

.waiting, .failure { display: flex; align-items: center; justify-content: center; gap: 0.6em; height: 100% }
.waiting { background: #e0e6f0; color: #4b5870 }
.waiting i {
  width: 1.6em;
  height: 1.6em;
  border: 0.22em solid #bcc8dc;
  border-top-color: var(--airline);
  border-radius: 50%;
  /* It turns with the replay's clock, so it stops when that's paused. */
  rotate: calc(var(--time) * 0.5deg);
}
.failure { background: #fde1df; color: #a31d17; font-weight: 700 }
.bones { display: grid; align-content: center; gap: 0.5em; height: 100%; padding: 0 0.9em; background: #e0e6f0 }
.bones i { height: 0.8em; border-radius: 1em; background: #c5cfe0 }
.bones i + i { width: 55% }
.selected:not([data-phase="blank"]) { outline: 0.12em dashed var(--airline); outline-offset: 0.15em }
.flickers { box-shadow: 0 0 0 0.2em #f59e0b }

.finger { --mark: #14213d; font-size: 4.6cqw; pointer-events: none }
.finger i {
  position: absolute;
  top: calc(var(--top) * 0.25cqw);
  left: 79%;
  width: 2.5em;
  height: 2.5em;
  border: 0.16em dashed white;
  border-radius: 50%;
  background: color-mix(in srgb, var(--mark) 35%, transparent);
  box-shadow: 0 0 0 0.16em var(--mark);
  translate: -50% -50%;
}
.landed { --mark: #0c7a52 }
.landed i { border-style: solid }
.landed.missed { --mark: #d6175c }
.finger span {
  position: absolute;
  top: calc(100% + 10px + var(--row) * var(--row-height) * 0.25cqw);
  left: 50%;
  max-width: 100%;
  padding: 0.35em 0.7em;
  overflow: hidden;
  border-radius: 0.5em;
  background: var(--mark);
  box-shadow: 0 0.2em 0.6em #0005;
  color: white;
  font-size: 1.1em;
  font-weight: 700;
  text-overflow: ellipsis;
  white-space: nowrap;
  translate: -50%;
}
.bare { position: absolute; inset: 45% 0 auto; margin: 0; color: #55627a; font-size: 6cqw; text-align: center }
