.stars { display: inline-flex; gap: 0.1em }
.stars :global(svg) { width: 1em; height: 1em; color: #8d96a380 }
.stars :global(svg.won) { color: #e9a400; fill: #ffcb38 }
