.news { margin: 0; font-size: 0.85rem; color: var(--muted-foreground) }
