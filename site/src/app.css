.app { display: flex; flex-direction: column; height: 100dvh }
main { display: grid; flex: 1; grid-template: minmax(0, 1fr) auto / minmax(0, 1fr) 380px; min-height: 0 }
.top { display: grid; grid-template: minmax(0, 1fr) / minmax(0, 1fr) 300px; height: 100%; min-height: 0 }
aside { grid-area: 1 / 2 / 3; min-height: 0; contain: size; border-inline-start: 1px solid var(--border) }
