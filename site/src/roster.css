.roster { padding: 0 10px 10px; overflow-y: auto; font-size: 0.85rem; scrollbar-width: thin }

.line {
  display: grid;
  grid-template-columns: 5.6rem 1fr 2rem;
  align-items: center;
  gap: 12px;
  width: 100%;
  min-height: 22px;
  padding: 0 6px;
  border-radius: 6px;
  font-size: inherit;
}

button.line:hover { background: var(--muted) }
button.line[aria-pressed="true"] { background: var(--accent) }
.scale { position: sticky; top: 0; z-index: 1; padding-top: 8px; background: var(--panel) }
.scale b { position: absolute; translate: -50% 0; color: var(--tone) }

.sitting { margin-top: 4px; padding-top: 6px; border-top: 1px solid var(--border) }
h2 { margin: 0 6px; font-size: 1.1rem; font-weight: 500; color: #f1dcb4 }
h3 { margin: 3px 6px 0; font: 600 0.68rem var(--font-sans); letter-spacing: 0.06em; text-transform: uppercase }
p { margin: 2px 6px; font-size: 0.8rem; line-height: 1.3 }
h3, .unused, .reading { color: var(--muted-foreground) }
.caution, .hungry, .jammed .reading { color: var(--trouble) }
.courting { color: #ffb3d1 }

.name, .name span { display: flex; align-items: center; gap: 4px; white-space: nowrap }
.names { display: flex; flex-wrap: wrap; gap: 5px; margin: 4px 6px 8px }
.names [aria-pressed="true"] { background: var(--primary); color: var(--primary-foreground) }
.reading { text-align: end; font-variant-numeric: tabular-nums }
.track { position: relative; height: 20px }
button .track { background: linear-gradient(var(--border) 0 0) center / 100% 1px no-repeat }
.range, .dot { position: absolute; top: 50%; border-radius: 6px }
.range { height: 6px; translate: 0 -50%; background: color-mix(in oklab, var(--tone) 32%, var(--panel)) }
.dot { width: 10px; height: 10px; translate: -50% -50%; background: var(--tone); box-shadow: 0 0 8px var(--tone) }
.jammed .dot { outline: 2px solid var(--trouble); outline-offset: 2px }

@media (pointer: coarse) { .line { min-height: 34px } }
