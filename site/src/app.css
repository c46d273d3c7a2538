.app { display: flex; flex-direction: column; height: 100dvh }
main { display: grid; flex: 1; grid-template-rows: 1fr auto; min-height: 0 }
.top { display: grid; grid-template: minmax(0, 1fr) / minmax(0, 1fr) 300px; height: 100%; min-height: 0 }
