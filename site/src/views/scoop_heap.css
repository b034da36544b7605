.heap { display: grid; place-items: center; width: 100%; pointer-events: none }

canvas, b { grid-area: 1 / 1 }

canvas { filter: drop-shadow(0 2px 2px rgb(0 0 0 / 0.45)) }

b {
  z-index: 0;
  width: 1.55em;
  border-radius: 50%;
  background: rgb(20 14 14 / 0.78);
  color: white;
  font-size: 0.95rem;
  line-height: 1.55;
  text-align: center;
}
