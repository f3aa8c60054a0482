.briefing { display: flex; gap: 2px 20px; min-height: 46px; padding: 0 4px; font-size: 0.85rem }
p { margin: 0 }
b { margin-inline-end: 10px; font: 500 1.2rem var(--font-heading); color: #f1dcb4 }
.story { flex: 1 }

/* Its width doesn't follow its words, so that a change can't wrap it anew and move the tank. */
.tally { display: inline-block; min-width: 8.5em; white-space: nowrap }

.leaving { display: grid; justify-items: end; align-content: space-between }
.row { --gap: 2px; margin-top: -4px }

.murk {
  flex: none;
  display: grid;
  justify-items: start;
  gap: 8px;
  padding: 10px 16px 14px;
  background: linear-gradient(#2b3d1f, #12241c);
  font-size: 0.85rem;
}

h2 { display: flex; align-items: center; gap: 8px; margin: 0; font-size: 1.25rem; font-weight: 500; color: var(--tone) }
.murk p { color: #c9d6bd }

.thanks { position: absolute; inset: auto 8px 8px; display: flex; justify-content: center; pointer-events: none }

.thanks div {
  display: flex;
  align-items: center;
  gap: 14px;
  padding: 6px 12px;
  border: 1px solid var(--peace);
  border-radius: 12px;
  background: #07181de6;
  pointer-events: auto;
}

.solution { font: 1.1rem var(--font-heading); color: var(--peace) }

@media (max-width: 900px) {
  .briefing { flex-direction: column }
  .leaving { display: flex; flex-wrap: wrap; align-items: center; justify-content: space-between }
  .row { margin: 0 }
  .solution { font-size: 0.9rem }
}

/* Each has a line of its own, so that the tank doesn't jump under a finger as they change. */
@media (max-width: 600px) {
  .tally { display: block }
  .news { flex-basis: 100%; min-height: 1lh }
}
