.steps { display: grid; gap: 1.5rem }

h3 { color: var(--gold); font-size: 1.25rem }

p { margin-top: 0.5rem; color: #dccbbb }

b { color: white }

@media (min-width: 800px) {
  .steps { grid-template-columns: repeat(3, 1fr) }
}
