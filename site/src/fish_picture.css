.fish { cursor: pointer }
stop { stop-color: var(--tone) }
.glow { pointer-events: none }
.fin { fill: var(--tone); fill-opacity: 0.3; stroke: var(--tone); stroke-opacity: 0.7; stroke-linejoin: round }
.flesh { fill: color-mix(in oklab, var(--tone) 82%, #06202c); stroke: var(--tone) }
.spine { fill: none; stroke: #fff; stroke-opacity: 0.6; stroke-width: 1.6; stroke-dasharray: 2 2.5 }
.gill { fill: none; stroke: #06202c; stroke-opacity: 0.4; stroke-width: 1.2 }
.eye { fill: #04121a; stroke: #fff; stroke-opacity: 0.8; stroke-width: 0.9 }
.heart { fill: #ffb3d1; stroke: #04121a; transition: scale 0.4s }

@media (prefers-reduced-motion: no-preference) {
  .heart.chirping { scale: 1.8; transition-duration: 0.05s }
}
