path, circle, text { pointer-events: none }
path { fill: none; stroke-linecap: round }

.trail { stroke: #f5d9a0; stroke-opacity: 0.45; stroke-width: 3; stroke-dasharray: 0 11 }
.trail.overheard { stroke: var(--trouble); stroke-opacity: 0.85; stroke-width: 2; stroke-dasharray: 7 7 }
.thread { stroke: var(--tone); stroke-opacity: 0.5; stroke-width: 1.2; stroke-dasharray: 3 6 }
.thread.strong { stroke-opacity: 0.8; stroke-width: 2; stroke-dasharray: none }
.throb { fill: none; stroke: var(--trouble); stroke-width: 2 }
.lead { stroke: #fff; stroke-width: 2.5; stroke-dasharray: 1 8 }
.earshot { fill: none; stroke: #fff; stroke-opacity: 0.3; stroke-width: 1.5 }
.brackets { stroke: #fff; stroke-width: 3.5; stroke-linejoin: round; filter: drop-shadow(0 0 2px #04121a) }
.lure { fill: #fff }
.welcome { fill: #ffffff14; stroke: var(--peace); stroke-width: 3 }
.welcome.full { stroke: #f5d9a0; stroke-dasharray: 12 8 }

text { font-size: 16px; font-weight: 600; text-anchor: middle; paint-order: stroke; stroke: #04121a; stroke-width: 5; stroke-linejoin: round }
.beat { fill: var(--trouble) }
.name-tag { fill: #fff }

@media (prefers-reduced-motion: no-preference) {
  .throb { animation-name: throb; animation-iteration-count: infinite }
}

@keyframes throb { 50% { opacity: 0.45 } }

@media (max-width: 600px), (any-pointer: coarse) and (max-height: 450px) { text { font-size: 28px } }
