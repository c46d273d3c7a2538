.app { display: flex; flex-direction: column; height: 100dvh }
main { display: grid; flex: 1; grid-template-rows: 1fr auto; min-height: 0 }
