.scope { flex: none; padding: 8px 16px 4px; border-bottom: 1px solid var(--border); background: #08151c }
header { display: flex; align-items: baseline; justify-content: space-between; gap: 8px }
h2 { margin: 0; font-size: 1.25rem; font-weight: 500; white-space: nowrap; color: var(--peace) }
h2.throbbing { color: var(--trouble) }
p { margin: 0; font-size: 0.78rem; white-space: nowrap; color: var(--muted-foreground) }
svg { display: block; width: 100%; max-height: 120px; mask-image: linear-gradient(90deg, #0000, #000 8% 92%, #0000) }
.ribbon { fill: var(--tone); fill-opacity: 0.55; stroke: var(--tone); stroke-width: 0.8 }
.lonely { margin-bottom: 4px; font-size: 0.8rem; line-height: 1.3; white-space: normal; color: var(--trouble) }
