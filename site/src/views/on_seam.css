div {
  position: absolute;
  display: grid;
  translate: -50% -50%;
  pointer-events: none;
}
