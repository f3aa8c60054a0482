.progress { display: flex; flex-wrap: wrap; gap: 2px 20px; min-height: 46px; padding: 0 4px; font-size: 0.85rem }
p { margin: 0 }
b { margin-inline-end: 10px; font: 500 1.2rem var(--font-heading); color: #f1dcb4 }
.aim { flex: 0 1 auto }
.record { flex: 1 1 15rem; display: grid; justify-items: end; align-content: space-between; text-align: end }

.pips { flex: none; display: flex; gap: 6px; padding-top: 8px }
.pips span { width: 10px; height: 10px; border: 1.5px solid #4a6872; border-radius: 50% }
.pips .current { border-color: #f1dcb4 }
.pips .met { border-color: var(--peace); background: var(--peace) }

.spares { position: absolute; inset: auto 0 8px; display: flex; justify-content: center; gap: 8px; pointer-events: none }
.spares button { pointer-events: auto; box-shadow: 0 0 0 4px #4fd1c033 }

@media (max-width: 900px) {
  .record { flex-basis: 100% }
  .record { display: flex; align-items: baseline; gap: 12px; text-align: start }
}
