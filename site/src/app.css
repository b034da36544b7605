/* The bench is as wide as it can be while the panel, the trays and the supplies all fit the window's height. */
.studio {
  --bench-width: clamp(36rem, (100dvh - 20.6rem) * 1.5, 64rem);
  --aside-width: 20rem;
  max-width: calc(var(--bench-width) + var(--aside-width) + 3.25rem);
  margin-inline: auto;
  padding: 0 1rem 0.75rem;
  background: none;
}

header { container-type: inline-size; display: flex; align-items: center; gap: 1rem; min-height: 3.75rem }

h1 { color: var(--gold); font-size: 1.75rem; text-shadow: 0 0 22px rgb(255 130 40 / 0.55); white-space: nowrap }

.tagline { color: var(--muted-foreground); font: italic 0.9rem / 1.2 var(--font-heading) }

nav { display: flex; align-items: center; gap: 0 }
nav button { padding-inline: 0.6rem }

.money { display: flex; gap: 0.9rem; margin-inline-start: auto; color: var(--gold) }
.money p { white-space: nowrap }

#purse { font-weight: 700 }

main { display: grid; grid-template-columns: minmax(0, 1fr) var(--aside-width); gap: 1.25rem }

.bench, aside { display: grid; align-content: start; grid-template-columns: minmax(0, 1fr) }
.bench { gap: 0.3rem }
aside { gap: 0.75rem }

@container (max-width: 64rem) {
  .tagline { display: none }
}

@media (max-width: 900px) {
  .studio { max-width: var(--bench-width); padding-inline: 0.6rem }
  header { display: grid; grid-template-columns: 1fr auto; gap: 0; padding-block: 0.4rem }
  h1 { font-size: 1.3rem; line-height: 1.2 }
  .money { grid-row: 2; flex-wrap: wrap; gap: 0 0.6rem; margin: 0; font-size: 0.8rem }
  nav { grid-area: 1 / 2 / span 2 }
  nav span { display: none }
  main { grid-template-columns: minmax(0, 1fr); gap: 0.75rem }
}
