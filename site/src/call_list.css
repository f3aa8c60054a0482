.calls { width: min(52rem, 100vw - 20px); max-width: none }
h2 { font-size: 1.5rem; font-weight: 500; outline: none }
p { margin: 0; font-size: 0.85rem }
ol { margin: 12px 0 0; padding: 0; list-style: none }
li { display: flex; align-items: center; gap: 4px 12px; margin: 0; padding: 8px 0; border-top: 1px solid var(--border) }
li button { flex: none; min-width: 4.5rem }
.about { flex: 1 }
h3 { margin: 0; font: 500 1.1rem var(--font-heading); color: #f1dcb4 }
small { margin-inline-start: 10px; font: 0.78rem var(--font-sans); color: var(--muted-foreground); white-space: nowrap }
.seal { flex: none; display: grid; place-items: center; width: 30px; height: 30px; border: 1.5px solid #f1dcb4; border-radius: 50% }
.solved .seal { border-color: var(--peace); background: var(--peace); color: var(--background) }
.locked .seal { border-color: #4a6872 }
.locked .seal, .locked h3, .best { color: var(--muted-foreground) }
.solved .best { color: var(--foreground) }
.solved .by-ear { color: var(--peace) }
.alert { margin-top: 8px }

@media (max-width: 600px) {
  li { flex-wrap: wrap }
  .about { flex-basis: calc(100% - 42px) }
  .best { flex: 1; margin-inline-start: 42px }
}

/* A phone's header has room for only the icon. */
@media (max-width: 600px) {
  .opener { padding-inline: 9px }
  .opener span { position: absolute; width: 1px; overflow: hidden; clip-path: inset(50%) }
}
