.prompt { display: flex; align-items: center; gap: 0.25rem; min-height: 2.6rem }

p { flex: 1; color: var(--gold); line-height: 1.25 }

/* The height is fixed for the longest advice, so that the trays don't move under a finger. */
@media (max-width: 600px) {
  .prompt { min-height: 3.4rem }
  p { font-size: 0.85rem }
  span { display: none }
}
