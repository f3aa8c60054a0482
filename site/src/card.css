.fish-card {
  position: relative;
  display: flex;
  flex-wrap: wrap;
  gap: 10px 20px;
  min-height: 128px;
  padding: 10px 16px;
  border: 1px solid var(--border);
  border-radius: 14px;
  outline: none;
  background: var(--panel);
  font-size: 0.85rem;
}

p { margin: 0 }
.hint { margin: auto; color: var(--muted-foreground) }
.close { position: absolute; top: 6px; right: 6px }

.portrait { flex: 0 1 17.5rem; min-height: 6.5rem }
h2 { margin: 0 0 2px; font-size: 1.35rem; font-weight: 500; color: var(--tone) }
h2 span { margin-inline-start: 10px; font: 0.9rem var(--font-sans); font-variant-numeric: tabular-nums }
.jammed { color: var(--trouble) }

.care { flex: 1 1 18rem; display: grid; align-content: start; gap: 7px }
.choices { display: flex; flex-wrap: wrap; align-items: center; gap: 5px }
.choices > span:first-child { width: 4.2rem; color: var(--muted-foreground) }
[aria-pressed="true"] { background: var(--primary); color: var(--primary-foreground) }
.choices small { color: inherit; opacity: 0.75 }
.extras { display: flex; flex-direction: column; justify-content: end; gap: 4px }
