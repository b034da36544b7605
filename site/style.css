@import "stet/look";

@palette { color: #f59a3c; gray: warm }

:root {
  --font-heading: "Iowan Old Style", "Palatino Linotype", Palatino, Georgia, "Liberation Serif", serif;
  --radius: 10px;
  --ember: #ff9a3d;
  --gold: #ffd98a;
  --alarm: #ff7b6b;
  --bench: #241b18;
  --bench-edge: #3d2f29;
}

html { background: #140f0e }

body {
  min-height: 100dvh;
  background: radial-gradient(120% 80% at 35% 30%, #33231c, #140f0e 75%);
}

h1, h2, h3, p, dl, dd, hgroup { margin: 0 }

h1, h2, h3 { font-family: var(--font-heading); font-weight: 500; letter-spacing: 0 }

canvas { display: block; width: 100% }

.slab {
  display: grid;
  gap: 0.7rem;
  padding: 1rem;
  border: 1px solid var(--bench-edge);
  border-radius: 14px;
  background: var(--bench);
}

.eyebrow {
  color: var(--muted-foreground);
  font-size: 0.72rem;
  letter-spacing: 0.09em;
  text-transform: uppercase;
}

.slab h2 { font-size: 1.45rem }

.frame { overflow: hidden; border-radius: 6px }

q { color: #dccbbb; font: italic 1rem / 1.3 var(--font-heading) }

@keyframes appear {
  from { opacity: 0 }
}

.choices { display: flex; gap: 0.5rem }
.choices button { flex: 1 1 auto; min-width: 5rem; min-height: 2.9rem; padding-inline: 0.6rem; font-size: 0.95rem; font-weight: 700 }

.figure { color: var(--gold); font: 2.5rem / 1 var(--font-heading); white-space: nowrap }
.figure small { color: var(--muted-foreground); font-size: 1.1rem }

/* In one column, the kiln comes straight after the trays. */
@media (max-width: 900px) {
  .kiln { order: -1 }
}

.wall {
  display: grid;
  grid-template-columns: repeat(auto-fill, minmax(min(16rem, 100%), 1fr));
  gap: 1.25rem;
  margin: 0;
  padding: 0;
  list-style: none;
}

.wall li { margin: 0 }
.wall + button { margin-top: 1rem }

.caption { display: flex; align-items: center; justify-content: space-between; gap: 0.5rem; margin-top: 0.5rem }
.caption h3 { font-size: 1.15rem }
.caption p { font-size: 0.82rem }
