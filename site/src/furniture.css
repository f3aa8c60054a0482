.shelter-0 { --clay: #7d8a5c }
.shelter-1 { --clay: #b0935e }
.shelter-2 { --clay: #5c8a7c }
.shelter-3 { --clay: #86654e }
.shelter-4 { --clay: #b06e55 }

.piece { cursor: grab; outline: none }
.focus-ring { fill: none; stroke-width: 2.5 }
.piece:focus .focus-ring { stroke: #fff }

.cord { pointer-events: none; stroke: #bfe3dc; stroke-opacity: 0.22; stroke-width: 1.5 }
.leaf { fill: #3c9668 }
.leaf.shaded { fill: #256f55 }
.hollow { fill: color-mix(in oklab, var(--clay) 16%, #04121a) }
.depth { fill: #030d14; opacity: 0.6 }
.wall { fill: none; stroke: var(--clay); stroke-width: 9 }
.grain { fill: none; stroke: #000; stroke-opacity: 0.2; stroke-width: 9; stroke-dasharray: 2 17 1 9 3 26 }
.tag { fill: #cfe9e6; font: italic 17px var(--font-heading); text-anchor: middle; opacity: 0.85 }
.tag.over { opacity: 1; pointer-events: none; paint-order: stroke; stroke: #04121a; stroke-width: 5; stroke-linejoin: round }

.table { fill: transparent; stroke: #f5d9a0; stroke-opacity: 0.25; stroke-width: 1.5; stroke-dasharray: 2 7 }
.lamp { fill: #ffcf7d; opacity: 0.04; transition: opacity 2s }
.serving .lamp { opacity: 0.14 }
.cone { fill: #c9604d88; stroke: #f1dcb4; stroke-width: 1.2; stroke-linejoin: round }
.collar { fill: #d9b877 }
.crumb { fill: #ffb08a; opacity: 0 }

@media (prefers-reduced-motion: no-preference) {
  .serving .crumb { animation: sink 2.8s linear infinite }
}

@keyframes sink { 15% { opacity: 0.9 } to { transform: translateY(34px) } }

@media (max-width: 600px), (any-pointer: coarse) and (max-height: 450px) { .tag { font-size: 28px } }
