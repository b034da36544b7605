.trays {
  display: grid;
  grid-template-columns: repeat(3, minmax(0, 1fr));
  gap: 0.6rem;
}

.tray {
  display: flex;
  align-items: center;
  justify-content: center;
  min-height: 6.2rem;
  padding: 0.35rem;
  border-radius: 16px;
  background: linear-gradient(#cdbfa9, #e4d8c3 30%);
  box-shadow: inset 0 0 0 3px #f1e8d8, inset 0 6px 10px rgb(60 40 20 / 0.35), 0 6px 14px rgb(0 0 0 / 0.4);
  transition: opacity 0.3s;
}

.tray.chosen { outline: 3px solid var(--ember) }
.tray.taken { opacity: 0.07 }

.scoop {
  display: grid;
  flex: 0 1 4.4rem;
  gap: 0;
  justify-items: center;
  min-width: 0;
  max-width: 25%;
  padding: 2px;
  border-radius: 12px;
  background: none;
  color: #3a2a22;
  font-size: 0.75rem;
  cursor: grab;
  touch-action: none;
  user-select: none;
}

.scoop:only-child { max-width: none }
.scoop:hover { background: rgb(255 255 255 / 0.4) }
.scoop[aria-pressed="true"] { background: white; box-shadow: 0 0 0 2px #3a2a22; font-weight: 700 }

.dragged { position: fixed; width: 4.5rem; translate: -50% -50%; pointer-events: none }

@media (max-width: 600px) {
  .tray { flex-wrap: wrap; min-height: 5.4rem }
  .scoop { flex-basis: 50%; max-width: 4rem }
}
