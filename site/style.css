@import "stet/look";

@palette { color: #1f6f78; gray: warm }

/* The floor is dark by day and by night, so that chalk shows on it. */
:root {
  --radius: 10px;
  --font-heading: Rockwell, "Roboto Slab", "DejaVu Serif", Georgia, serif;
  --floor: #1b3d47;
  --ink: #33230f;
  --brass: #ffcb47;
  --chalk: #e6f4f1;
}

body { background: light-dark(#f7f1e5, #11191c) }

.page { max-width: 84rem; margin: auto; padding: 0 1.5rem 1rem }
.page > header { display: flex; align-items: center; gap: 0.5rem; min-height: 4rem }
h1 { display: flex; align-items: center; gap: 0.5rem; margin: 0 auto 0 0; font-size: 1.3rem }

/* The board takes as much width as the window's height allows. */
main {
  display: grid;
  grid-template:
    "play brief" auto
    "play aside" 1fr
    / minmax(0, max(30rem, (100dvh - 8.75rem) * 1.226)) minmax(19rem, 1fr);
  gap: 1.1rem 2rem;
}

.play { grid-area: play }
.brief { grid-area: brief; display: grid; gap: 0.35rem }
.brief h2 { font-size: 1.7rem; line-height: 1.15 }
.brief h2 + p { font-size: 1rem; line-height: 1.45 }
aside { grid-area: aside; display: flex; flex-direction: column; gap: 1.1rem; min-width: 0 }
aside > section { display: flex; flex-direction: column; gap: 0.5rem }

.eyebrow {
  color: var(--muted-foreground);
  font: 700 0.75rem var(--font-sans);
  letter-spacing: 0.08em;
  text-transform: uppercase;
}

@media (max-width: 52rem) {
  .page { padding-inline: 0.6rem }
  h1 { font-size: 1rem }
  main { grid-template: "brief" "play" "aside" / minmax(0, 1fr) }
  .brief h2 { font-size: 1.35rem }
}

@media (prefers-reduced-motion: reduce) {
  * { animation: none !important; transition: none !important }
}
