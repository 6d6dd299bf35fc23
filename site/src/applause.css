.applause {
  position: absolute;
  bottom: 2.5%;
  left: 50%;
  display: flex;
  align-items: center;
  gap: 0.8rem;
  width: max-content;
  max-width: 94%;
  padding: 0.4em 1.1em;
  border: 1px solid var(--gold);
  border-radius: 2em;
  background: rgb(28 16 12 / 0.92);
  font: clamp(0.8rem, 1.8vw, 1.3rem)/1.25 var(--font-heading);
  translate: -50%;
  pointer-events: none;
  animation: arrive 450ms cubic-bezier(0.2, 1.5, 0.5, 1);
}

.applause b { color: var(--gold); font-style: italic }
.applause :global(.stars) { font-size: 1.5em }

.petals { position: absolute; inset: 0; overflow: hidden; pointer-events: none }

.petals i {
  position: absolute;
  top: -5%;
  width: 1.5%;
  aspect-ratio: 1;
  border-radius: 80% 0 70% 40%;
  background: #e8455f;
  animation: drift 2.2s ease-in both;
}

.petals i:nth-child(3n) { background: var(--gold); animation-duration: 2.8s }
.petals i:nth-child(4n) { background: #ffc2cb; animation-duration: 1.8s }

@keyframes arrive { from { scale: 0.5; opacity: 0 } }
@keyframes drift { to { top: 105%; translate: 300%; rotate: 540deg } }

@media (prefers-reduced-motion: reduce) {
  .applause { animation: none }
  .petals { display: none }
}
