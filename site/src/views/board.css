.shelf {
  padding: clamp(6px, 1.1vw, 14px);
  border-radius: clamp(7px, 1.2vw, 16px);
  background: linear-gradient(160deg, #57443a, #30241f);
  box-shadow: inset 0 1px 0 rgb(255 255 255 / 0.14), 0 18px 44px rgb(0 0 0 / 0.5);
}

#board {
  position: relative;
  container-type: inline-size;
  box-shadow: 0 0 0 2px #17100e;
  user-select: none;
  scroll-margin: 1rem;
}

.squares {
  position: absolute;
  inset: 0;
  display: grid;
  grid-template: repeat(4, minmax(0, 1fr)) / repeat(6, minmax(0, 1fr));
}

.square {
  display: grid;
  grid-template-columns: minmax(0, 1fr);
  place-items: center;
  min-height: 0;
  padding: 1.6cqw;
  border-radius: 0;
  background: none;
  cursor: default;
}

/* Forced colors would outline each square, and whole seams would look cracked. Labels still take them. */
.square { forced-color-adjust: none; border: 0 }
.square > * { forced-color-adjust: auto }

/* A tap swaps a square's label for the preview, and would be lost if it had landed on the label. */
.square > span { pointer-events: none }

.square:has(.wanted) { box-shadow: inset 0 0 0 0.5px rgb(40 25 20 / 0.4) }
.square.open { cursor: pointer }
.square.suits, .square.previewed { box-shadow: inset 0 0 0 2px white, inset 0 0 18px rgb(255 255 255 / 0.8) }
.square:focus-visible { outline: 3px solid #17100e; outline-offset: -5px; box-shadow: inset 0 0 0 2px white }

.wanted {
  padding: 0 0.55em;
  border-radius: 1em;
  background: rgb(255 255 255 / 0.5);
  color: #33241f;
  font-size: clamp(0.6rem, 1.6cqw, 0.8rem);
}

.suits .wanted { background: white; font-weight: 700 }

.expansion {
  width: 1.55em;
  border-radius: 50%;
  background: rgb(20 14 14 / 0.72);
  color: white;
  font-size: clamp(0.8rem, 2.3cqw, 1.15rem);
  font-weight: 700;
  line-height: 1.55;
  text-align: center;
}

.risk {
  padding: 0.05em 0.4em;
  border-radius: 1em;
  background: #fff6e2;
  box-shadow: 0 1px 3px rgb(0 0 0 / 0.55);
  color: #2a1a12;
  font-size: clamp(0.56rem, 1.5cqw, 0.78rem);
  font-weight: 700;
}

.risk.worrying { background: #ffc15e }
.risk.grave { background: #b8231a; color: white }

.unmarked .risk, .unmarked .expansion { display: none }

.overlay { position: absolute; inset: 0; height: 100%; pointer-events: none }

#priced { animation: appear 0.7s }

.tag {
  position: absolute;
  right: -0.5rem;
  bottom: 0.4rem;
  padding: 0.15em 0.8em 0.15em 1.4em;
  clip-path: polygon(0 50%, 0.8em 0, 100% 0, 100% 100%, 0.8em 100%);
  background: radial-gradient(circle at 0.75em, #3a2a22 0.14em, #f6ead2 0.17em);
  color: #a3221a;
  font: italic 700 clamp(1rem, 3.4cqw, 1.7rem) var(--font-heading);
  rotate: -9deg;
  animation: stamp 0.35s ease-in;
}

@keyframes stamp {
  from { opacity: 0; translate: -1.5em -1.5em }
}
