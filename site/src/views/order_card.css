.heading { display: flex; flex-wrap: wrap; align-items: center; justify-content: space-between; gap: 0.15rem 0.5rem }
.eyebrow { flex-basis: 100% }

/* In a short window the picture shrinks, so that the kiln's buttons stay in sight. */
@media (max-height: 720px) and (min-width: 901px) {
  section { grid-template-columns: 1.2fr 1fr; align-items: center }
  .heading { grid-column: span 2 }
  q { font-size: 0.9rem }
}
