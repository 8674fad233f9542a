.help { width: 40rem; max-width: calc(100vw - 20px) }
ul { display: grid; gap: 6px }
.keys { display: grid; grid-template-columns: repeat(auto-fit, minmax(10rem, 1fr)); gap: 0 24px }
h2 { outline: 0 }
