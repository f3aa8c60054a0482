.aquarium {
  display: block;
  width: 100%;
  touch-action: none;
  user-select: none;
  -webkit-user-select: none;

  /* Otherwise the browser would scroll the page to keep up with a piece or a fish that moves. */
  overflow-anchor: none;
}
