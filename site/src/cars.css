.bay { fill-opacity: 0.18; stroke-width: 1.8; stroke-dasharray: 4 3 }

.beams { fill: #fff6c233 }
.tires { stroke: #1d2129; stroke-width: 4; stroke-linecap: round }
.paint { stroke: #fff; stroke-width: 1.6 }
.glass { fill: #1d2b3fd9 }
.lamps { stroke: #fffbe0; stroke-width: 2.6; stroke-linecap: round }

text { font-size: 13px; font-weight: 800; text-anchor: middle; dominant-baseline: central }

.trail { fill: none; stroke-width: 2.6; stroke-linecap: round; stroke-linejoin: round; opacity: 0.8 }
.trail.lead { stroke-width: 7; opacity: 0.95 }

.parked .beams, .afloat .beams, .afloat .tires { display: none }

.puzzled { animation: pop 0.2s ease-out }
.puzzled path { fill: #fff; stroke-width: 2 }
.puzzled text { fill: #222933; font-size: 14px }

.life-ring { fill: none; stroke: #fff; stroke-width: 8; animation: pop 0.3s ease-out }
.life-ring.stripes { stroke: #ff7139; stroke-dasharray: 19.63 }
.ripple { fill: none; stroke: #fff; stroke-width: 2; opacity: 0; animation: ripple 2s ease-out infinite }
.ripple.late { animation-delay: 1s }
.afloat .paint, .afloat .glass, .afloat .lamps { animation: bob 1.3s ease-in-out infinite alternate }

@keyframes pop { from { scale: 0.3; opacity: 0 } }
@keyframes ripple { from { scale: 0.8; opacity: 0.9 } to { scale: 1.7; opacity: 0 } }
@keyframes bob { from { rotate: -9deg } to { rotate: 9deg } }

@media (prefers-reduced-motion: reduce) {
  .car * { animation: none }
}
