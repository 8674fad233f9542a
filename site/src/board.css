/* The map is as large as it can be while all of it shows. */
.board { width: min(100%, var(--map-height) * var(--shape)) }

svg { display: block; width: 100% }

/* What moves has a layer of its own, so the town beneath isn't painted again at each frame. */
.map { position: absolute; inset: 0; will-change: transform; touch-action: none; cursor: pointer }
.tracing .map { cursor: grabbing }

.signpost { fill: none; stroke: #fff; stroke-width: 2; stroke-linejoin: round }
.signpost path { fill: #e5383f }
.signpost circle { stroke-width: 2.5; fill: #fff2; animation: beckon 0.9s ease-in-out infinite alternate }
.signpost.hinted { stroke: var(--gold) }
.signpost.hinted path { fill: var(--gold) }
.signpost.hinted circle { stroke-width: 5; fill: #ffd34d66 }

/* A turn into the lake is marked like roadworks, and doesn't beckon. */
.signpost.wet { stroke: #1d2129 }
.signpost.wet path { fill: #ff8a1f }
.signpost.wet circle { stroke: #ff8a1f; stroke-width: 7; fill: #fff; animation: none }
.signpost.wet .stripes { stroke: #1d2129; stroke-dasharray: 8.9; fill: none }
.signpost text { font-size: 23px; font-weight: 900; text-anchor: middle; dominant-baseline: central; fill: #1d2129; stroke: none }

@keyframes beckon { from { scale: 0.82 } }

@media (prefers-reduced-motion: reduce) {
  .signpost circle { animation: none }
}
