.guide { width: min(42rem, 100vw - 20px); max-width: none }
h2 { font-size: 1.5rem; font-weight: 500; outline: none }
p, dl { font-size: 0.9rem }
dl { display: grid; grid-template-columns: auto 1fr; gap: 8px 16px }
dt { font: 1rem var(--font-heading); color: #f1dcb4 }
dd { margin: 0; color: var(--muted-foreground) }

@media (max-width: 500px) { dl { grid-template-columns: 1fr; gap: 4px } }
