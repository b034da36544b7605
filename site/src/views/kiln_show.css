.show, .result, .hot { position: absolute; inset: 0 }

.hot { box-shadow: 0 0 70px 14px rgb(255 96 16 / 0.65); animation: appear 0.8s; transition: opacity 1.1s }
.cooling .hot { opacity: 0 }

.result { opacity: 0; transition: opacity 1.1s ease-in }
.cooling .result { opacity: 1 }

/* Seen from above, a ten-sided die is a hexagon with a kite for its top face. */
.die {
  --face: #fffaf0;
  --side: #d8c7ac;
  display: grid;
  place-items: center;
  width: 2em;
  height: 2.1em;
  clip-path: polygon(50% 0, 100% 36%, 100% 66%, 50% 100%, 0 66%, 0 36%);
  background: conic-gradient(at 50% 0, var(--side) 148deg, var(--face) 0 212deg, var(--side) 0);
  color: #2a1a12;
  font-size: clamp(0.7rem, 2.3cqw, 1.2rem);
  font-weight: 700;
}

.tumbling { animation: tumble 0.55s linear infinite }
.held { animation: land 0.2s }
.cracked { --face: #55100c; --side: #240504; color: white; scale: 1.25; animation: land 0.3s }

.reason {
  position: absolute;
  top: 112%;
  left: 50%;
  padding: 0 0.45em;
  border-radius: 1em;
  background: #240504;
  color: white;
  font-size: clamp(0.55rem, 1.5cqw, 0.78rem);
  white-space: nowrap;
  translate: -50%;
}

@keyframes tumble {
  50% { scale: 0.7 0.9 }
  to { rotate: 1turn }
}

@keyframes land {
  from { scale: 1.8 }
}

@media (prefers-reduced-motion: reduce) {
  .die { animation: none }
}
