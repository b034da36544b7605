.offer { display: flex; align-items: center; justify-content: space-between; gap: 1rem; min-height: 3.8rem }

.note { max-width: 9rem; color: var(--muted-foreground); font-size: 0.8rem; text-align: end }

.waiting { color: var(--muted-foreground); font-size: 0.85rem }

dl { display: grid; grid-template-columns: auto auto; gap: 0.15rem 0.7rem; font-size: 0.85rem }
dt { color: var(--muted-foreground); font-weight: 400 }
dd { font-weight: 700; text-align: end }

.firings { display: flex; gap: 4px; margin: 0; padding: 0; list-style: none }

.firings li {
  display: grid;
  flex: 1;
  place-items: center;
  height: 1.7rem;
  margin: 0;
  border-radius: 6px;
  background: #181110;
  color: #85695a;
  font-size: 0.72rem;
  font-weight: 700;
}

.firings .done { background: #5a3514; color: var(--gold) }
.firings .fell { background: #5c1c18; color: #ffb9af }

#fire.primary:enabled {
  border: 0;
  background: linear-gradient(#ffc35c, #f4762a);
  box-shadow: 0 0 22px rgb(255 120 30 / 0.4);
  color: #2a1206;
}

.log { margin: 0; padding: 0; border: 0; color: var(--muted-foreground); font-size: 0.8rem }
summary { min-height: 0; padding: 0; font-weight: 400 }
.log ul { margin: 0.4rem 0 0; padding: 0; list-style: none }
.log li { margin: 0 }
.cracked, .grave { color: var(--alarm) }
