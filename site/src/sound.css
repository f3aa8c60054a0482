input { width: 84px }

.invitation { position: absolute; inset: 9% 0 auto; text-align: center; pointer-events: none }

.invitation button {
  pointer-events: auto;
  height: auto;
  padding: 0.7em 1.3em;
  border-radius: 2em;
  font-size: clamp(0.85rem, 1.5vw, 1.1rem);
  box-shadow: 0 0 0 6px #4fd1c02b, 0 8px 40px #0008;
}

/* A phone has its own volume buttons. */
@media (max-width: 600px) { input { display: none } }
