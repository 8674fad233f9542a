.shadow { fill: #1d3a1f26 }
.shade { fill: #0002 }
.light { fill: #ffffff2e }
.chimney { fill: #7b6659 }
.house, .tree, .flowers { opacity: var(--scenery-opacity) }

.flowers path { stroke-width: 3.6; stroke-linecap: round }
.wave path, .wake { fill: none; stroke: #fff8; stroke-width: 1.8; stroke-linecap: round }
.feathers { fill: #fffdf5; stroke: #0002; stroke-width: 0.6 }
.beak { fill: #ff9a2e }
