/* In a short window the picture shrinks, so that the kiln's buttons stay in sight. */
@media (max-height: 720px) and (min-width: 901px) {
  section { grid-template-columns: 1.2fr 1fr; align-items: center }
  hgroup { grid-column: span 2 }
  q { font-size: 0.9rem }
}
