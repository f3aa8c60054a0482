.fish-card {
  position: relative;
  display: flex;
  flex-wrap: wrap;
  gap: 10px 14px;
  min-height: 128px;
  padding: 10px 16px;
  border: 1px solid var(--border);
  border-radius: 14px;
  outline: none;
  background: var(--panel);
  font-size: 0.85rem;
}

p { margin: 0 }

.hints {
  flex: 1;
  display: grid;
  grid-template-columns: repeat(auto-fit, minmax(13rem, 1fr));
  align-content: center;
  gap: 14px 28px;
  margin: 0;
  padding: 6px 8px;
  color: var(--muted-foreground);
}

.hints li { display: block; margin: 0 }
.hints :global(svg) { float: left; margin: 4px 8px 0 0; font-size: 1.1rem; color: var(--primary) }
.hints b { display: block; font: 1.1rem/1.5 var(--font-heading); color: var(--foreground) }

.close { position: absolute; top: 6px; right: 6px }

.portrait { flex: 1 1 15rem; min-height: 6.5rem }
h2 { margin: 0 0 2px; font-size: 1.35rem; font-weight: 500; color: var(--tone) }
h2 span { margin-inline-start: 10px; font: 0.9rem var(--font-sans); font-variant-numeric: tabular-nums }
h2 small { margin-inline-start: 6px; font: 0.75rem var(--font-sans); color: var(--muted-foreground); white-space: nowrap }
.jammed { color: var(--trouble) }

.care { flex: 5 1 23rem; display: grid; align-content: start; gap: 7px }
.choices { display: flex; flex-wrap: wrap; align-items: center; gap: 5px }
.choices > span:first-child { width: 3.4rem; color: var(--muted-foreground) }
[aria-pressed="true"] { background: var(--primary); color: var(--primary-foreground) }
.choices small { color: inherit; opacity: 0.75 }
.extras { display: flex; flex-direction: column; justify-content: end; gap: 4px }

/* The top of the column is left for the Close button. */
@media (width > 900px) {
  .extras { gap: 3px; margin-top: 23px }
  .extras .ghost { margin-bottom: -4px }
}

@media (max-width: 900px) { .extras { flex-flow: row wrap; justify-content: start } }
