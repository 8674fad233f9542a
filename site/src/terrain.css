path { fill: none; stroke-linecap: round; stroke-linejoin: round }

.grass { fill: var(--grass) }
.shore { stroke: var(--sand); stroke-width: 134 }
.shallows { stroke: var(--shallows); stroke-width: 118 }
.water { stroke: var(--water); stroke-width: 100 }

path.curb { stroke: var(--curb); stroke-width: 46 }
.ramp { stroke-linecap: butt }
circle.curb { fill: var(--curb) }
.road { stroke: var(--tarmac); stroke-width: 38 }
.tarmac { fill: var(--tarmac) }
.center-line, .turning-circle { fill: none; stroke: #fff5; stroke-width: 1.6; stroke-dasharray: 8 8 }
.turning-circle { stroke-dasharray: 5 4.95 }
.junction { fill: #fffc }

.planks { fill: #c9975f; stroke: #94663a; stroke-width: 1.5 }
.gaps { stroke: #94663a; stroke-width: 1 }
.warning-stripe { stroke: #ffe27a; stroke-width: 5; stroke-dasharray: 4.85; stroke-linecap: butt }

.lawn { fill: var(--lawn); stroke: var(--curb); stroke-width: 4 }
.blanket { fill: #fffaf0; filter: drop-shadow(0 1.5px 0 #0003) }
.gingham { stroke: #e5484d80; stroke-width: 6; stroke-linecap: butt }
.hamper { fill: #c98b45; stroke: #7d5024; stroke-width: 1.2 }
.handle { stroke: #7d5024; stroke-width: 2.2 }
.plate { fill: #fff; stroke: #0003; stroke-width: 0.8 }
.pie { fill: #e3a245 }
