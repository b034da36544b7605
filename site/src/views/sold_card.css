.price { display: flex; align-items: center; justify-content: space-between; font-size: 1.6rem }

#outcome { display: flex; justify-content: space-between; color: var(--muted-foreground) }

b { color: var(--gold) }
.loss b { color: var(--alarm) }
