/* The width follows the window's height, so that the tank and the card below it both show. */
.page {
  max-width: max(1200px, (100dvh - 286px) * 1000 / 580 + 404px);
  min-height: calc(100dvh + var(--scroll));
  margin-inline: auto;
  padding: 14px 20px;
  background: none;
}

/* While the keeper's hand is in the tank, nothing moves it. footing.stet takes the measurements. */
.page.held { height: var(--page-height); min-height: 0; overflow-y: clip }
.held > header { height: var(--header-height) }
.held .tending { grid-template-rows: var(--strip-height) }

header { display: flex; flex-wrap: wrap; align-items: center; gap: 8px 10px; margin-bottom: 12px }
hgroup { margin-inline-end: auto }
h1 { margin: 0; font-size: 1.6rem; font-weight: 500; letter-spacing: 0 }
hgroup p { margin: 0; font-size: 0.85rem; color: var(--muted-foreground) }

.clock {
  display: flex;
  align-items: center;
  gap: 6px;
  margin: 0 6px 0 0;
  font-size: 0.9rem;
  font-variant-numeric: tabular-nums;
  color: var(--muted-foreground);
}

.stage {
  position: relative;
  overflow: hidden;
  border: 1px solid #2a5563;
  border-radius: 14px;
  box-shadow: 0 20px 70px -30px #1b8a9466;
}

/* A finger on the tank never scrolls, so a quarter of the screen's height is left for one that does. */
@media (any-pointer: coarse) {
  .stage { justify-self: center; width: min(100%, 75svh * 1000 / 580) }
}

main { display: grid; grid-template-columns: minmax(0, 1fr) 350px; align-items: start; gap: 14px }
.tending { display: grid; gap: 10px }
.unreadable { margin: 0 }

aside {
  display: flex;
  flex-direction: column;
  height: 0;
  min-height: 100%;
  overflow: hidden;
  outline: none;
  border: 1px solid var(--border);
  border-radius: 14px;
  background: var(--panel);
}

@media (max-width: 900px) {
  .page { padding: 10px }
  main { grid-template-columns: minmax(0, 1fr) }
  aside { height: auto }
  hgroup { width: 100% }
  header { gap: 6px }
  .clock { margin-inline-end: auto }
}

@media (max-width: 600px) {
  header { gap: 6px 2px }
  .clock { flex: 1; font-size: 0.8rem; line-height: 1.15 }
  h1 { font-size: 1.4rem }
}
