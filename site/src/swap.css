h2 { font-size: 1.35rem; font-weight: 500; outline: none }
.residents { display: grid; grid-template-columns: 1fr 1fr; gap: 8px }
.residents button { height: auto; min-height: 44px; flex-wrap: wrap }
small { color: var(--muted-foreground) }
.mate { display: flex; align-items: center; gap: 3px; color: #ffb3d1 }
