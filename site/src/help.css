h2 { font-size: 1.5rem; font-weight: 500; outline: none }
p, dl { font-size: 0.9rem }
dl { display: grid; grid-template-columns: auto 1fr; gap: 8px 16px }
dt { font: 1rem var(--font-heading); color: #f1dcb4 }
dd { margin: 0; color: var(--muted-foreground) }
