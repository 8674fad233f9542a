.bay { fill-opacity: 0.18; stroke-width: 1.8; stroke-dasharray: 4 3 }

.beams { fill: #fff6c233 }
.tires { stroke: #1d2129; stroke-width: 4; stroke-linecap: round }
.paint { stroke: #fff; stroke-width: 1.6 }
.glass { fill: #1d2b3fd9 }
.lamps { stroke: #fffbe0; stroke-width: 2.6; stroke-linecap: round }

text { font-size: 13px; font-weight: 800; text-anchor: middle; dominant-baseline: central }
