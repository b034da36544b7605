@import "stet/look";

@palette { color: #f59a3c; gray: warm }

:root {
  --font-heading: "Iowan Old Style", "Palatino Linotype", Palatino, Georgia, "Liberation Serif", serif;
  --radius: 10px;
  --ember: #ff9a3d;
  --gold: #ffd98a;
  --alarm: #ff7b6b;
  --bench: #241b18;
  --bench-edge: #3d2f29;
}

html { background: #140f0e }

body {
  min-height: 100dvh;
  background: radial-gradient(120% 80% at 35% 30%, #33231c, #140f0e 75%);
}

h1, h2, h3, p, dl, dd, hgroup { margin: 0 }

h1, h2, h3 { font-family: var(--font-heading); font-weight: 500; letter-spacing: 0 }

canvas { display: block; width: 100% }

.slab {
  display: grid;
  gap: 0.7rem;
  padding: 1rem;
  border: 1px solid var(--bench-edge);
  border-radius: 14px;
  background: var(--bench);
}

.eyebrow {
  color: var(--muted-foreground);
  font-size: 0.72rem;
  letter-spacing: 0.09em;
  text-transform: uppercase;
}

.slab h2 { font-size: 1.45rem }

.frame { overflow: hidden; border-radius: 6px }

q { color: #dccbbb; font: italic 1rem / 1.3 var(--font-heading) }

@keyframes appear {
  from { opacity: 0 }
}
