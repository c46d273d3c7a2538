.content {
  display: flex;
  align-items: center;
  gap: 0.7em;
  height: 100%;
  padding: 0 0.9em;
  background: white;
  white-space: nowrap;
}
.content :global(svg) { flex: none; width: 1.5em; height: 1.5em; color: var(--airline) }
b { overflow: hidden; text-overflow: ellipsis; font-weight: 700 }
.lines { display: grid }
.lines span { font-size: 0.82em; color: #55627a }

[data-kind="heading"] { padding: 0 0.1em; background: none; font-size: 1.55em }
[data-kind="button"] { justify-content: center; background: var(--airline); color: white; font-size: 1.15em }
[data-kind="notice"] { background: #d9e8ff }
[data-kind="flight"] b, [data-kind="boarding_pass"] b { font-size: 1.7em }
[data-kind="flight"] .lines:last-child { text-align: end }
.route { display: flex; flex: 1; align-items: center; gap: 0.3em }
.route::before, .route::after { content: ""; flex: 1; border-top: 0.12em dotted #9aa7bd }

[data-kind="offer"] { justify-content: space-between; background: linear-gradient(100deg, #43247c, #8d3c91); color: white }
[data-kind="offer"] .lines span { color: #e8d8f7 }
.price { padding: 0.45em 0.8em; border-radius: 2em; background: #ffd45e; color: #2c1a4d; font-weight: 700 }

[data-kind="seat_map"] { flex-direction: column; align-items: stretch; gap: 4%; padding: 0.7em 0.9em }
.seats { display: flex; flex: 1; gap: 0.35em }
.seats:nth-child(2) { margin-bottom: 0.5em }
.seats i { flex: 1; border-radius: 0.2em 0.5em 0.5em 0.2em; background: #7db0f5 }
.seats .taken { background: #dde3ed }
.seats .own { background: #14a06e }

.barcode {
  flex: 1;
  height: 60%;
  background: repeating-linear-gradient(90deg, #14213d 0 0.2em, white 0 0.35em, #14213d 0 0.45em, white 0 0.75em);
}
