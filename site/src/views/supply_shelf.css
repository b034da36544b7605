.supplies {
  display: flex;
  flex-wrap: wrap;
  gap: 0.15rem 0.8rem;
  margin-top: 0.2rem;
  padding: 0.35rem 0.7rem;
  border: 1px solid var(--bench-edge);
  border-radius: 14px;
  background: var(--bench);
}

p { display: flex; flex: 1 0 100%; flex-wrap: wrap; align-content: start; gap: 0 0.7rem; font-size: 0.82rem; line-height: 1.35 }

#next-price { color: var(--gold) }
#shortage { color: var(--ember) }

.stains, .fluxes { display: flex; align-items: center; gap: 2px; min-width: 0 }
.stains { flex: 5 1 0 }
.fluxes { flex: 4 1 0 }

h3 { flex: none; margin-inline-end: 0.25rem; font-family: inherit }

.choice {
  display: grid;
  flex: 1 1 0;
  gap: 0;
  place-content: center;
  place-items: center;
  min-width: 0;
  height: 3.2rem;
  padding: 0;
  border-radius: 10px;
  font-size: 0.72rem;
  line-height: 1.2;
  user-select: none;
}

.choice:enabled:hover { background: var(--bench-edge) }
.choice:disabled { opacity: 0.55 }
.choice[aria-pressed="true"], .choice[aria-pressed="true"]:enabled:hover { background: #f1e8d8; color: #3a2a22; font-weight: 700 }

/* The pale dish keeps ink and pine from being lost against the bench. */
.glass, .digit { width: 2rem; border-radius: 50% }
.glass { background: #cdbfa9 }
.digit { background: #120d0c; color: white; font-size: 0.95rem; font-weight: 700; line-height: 2rem; text-align: center }

/* Each supply gets a row, and the words have room for their longest, so that nothing moves under a finger. */
@media (max-width: 600px) {
  .supplies { padding-inline: 0.4rem }
  p { min-height: 2.7em; padding-inline: 0.2rem; font-size: 0.78rem }
  #shortage { flex-basis: 100% }
  .stains, .fluxes { flex-basis: 100%; gap: 0 }
  h3 { width: 2.4rem; margin: 0; font-size: 0.62rem; text-align: center }
  .fluxes .choice { height: 2.75rem }
}
