@import "stet/look";

@palette { color: #1f6f78; gray: warm }

/* The floor is dark by day and by night, so that chalk shows on it. */
:root {
  --radius: 10px;
  --font-heading: Rockwell, "Roboto Slab", "DejaVu Serif", Georgia, serif;
  --paper: #f7f1e5;
  --floor: #1b3d47;
  --hall: #122b33;
  --ink: #33230f;
  --brass: #ffcb47;
  --chalk: #e6f4f1;
}

@media (prefers-color-scheme: dark) {
  :root { --paper: #0d1417 }
}

html, body { background: var(--paper) }
h1, h2, h3 { font-family: var(--font-heading) }
h1, h2, h3, p { margin: 0 }

/* The board takes as much width as the window's height allows, once the bars have had theirs. */
.page {
  --board-width: clamp(35rem, (100dvh - 8.75rem) * 760 / 620, 62rem);
  max-width: calc(var(--board-width) + 29rem);
  margin: auto;
  padding: 0 1.5rem 1rem;
}

main {
  display: grid;
  grid-template:
    "play brief" auto
    "play aside" 1fr
    / minmax(0, var(--board-width)) minmax(19rem, 1fr);
  gap: 1.1rem 2rem;
}

.play { grid-area: play; display: grid; gap: 0.75rem; align-content: start }
.brief { grid-area: brief; display: grid; gap: 0.35rem }
.brief :is(h2, p) { white-space: pre-wrap; overflow-wrap: anywhere }
.brief h2 { font-size: 1.7rem; line-height: 1.15 }
.brief h2 + p { font-size: 1rem; line-height: 1.45 }
aside { grid-area: aside; display: flex; flex-direction: column; gap: 1.1rem; min-width: 0 }
aside > section { display: flex; flex-direction: column; gap: 0.5rem }

.broken-link { grid-template: none; justify-items: center; padding-block: 4rem; text-align: center }

.room {
  position: relative;
  container-type: inline-size;
  overflow: hidden;
  border-radius: 18px;
  background: var(--hall);
}

/* The game's board and the maker's share these. */
.board {
  display: block;
  width: 100%;
  touch-action: pinch-zoom;
  user-select: none;
  -webkit-user-select: none;
  -webkit-tap-highlight-color: transparent;
}

.piece { cursor: pointer; outline: none; transition: opacity 0.15s }
.halo { fill: transparent; stroke: transparent; stroke-width: 3 }
.aiming .piece:not(.target, [aria-pressed="true"]) { opacity: 0.55 }
.target .halo { fill: #9dffb822; stroke: #9dffb8 }
.target:is(:hover, .aimed-at) .halo { fill: #9dffb877; stroke-width: 6 }
:is(.hinted, .chosen) .halo { fill: #ffcb4755; stroke: var(--brass); stroke-width: 6 }
.piece:focus-visible .halo { stroke: #fff; stroke-width: 5 }

/* The janitor's words lie between him and the dustpan, or under them if there's no room. */
.remark {
  position: absolute;
  inset: auto 37% 2.5% 14%;
  display: grid;
  align-items: center;
  min-height: 13%;
  padding: 0.3rem 0.9rem;
  border-radius: 14px 14px 14px 3px;
  background: #fffaf0;
  color: var(--ink);
  font-size: max(0.8rem, 2cqi);
  line-height: 1.3;
  pointer-events: none;
}

.remark.below { position: static; min-height: 3.4rem; margin: 0.6rem; border-radius: 12px }
.remark.alarm { background: #ffd9cf }

@container (max-width: 34rem) {
  .remark {
    position: static;
    min-height: 4.4rem;
    margin: 0 0.6rem 0.6rem;
    border-radius: 3px 14px 14px;
    font-size: 0.95rem;
  }
}

.toolbar { display: flex; flex-wrap: wrap; align-items: center; gap: 0.4rem }
.tally { margin-inline-end: auto }
.tally b { margin-inline-end: 0.3rem; font: 700 1.2rem var(--font-heading) }
.toolbar :is(button, .button) { min-height: 2.6rem }

@media (max-width: 30rem) {
  .tally b { display: block; margin: 0; font-size: 0.95rem }
  .toolbar :is(button, .button) { padding-inline: 0.55rem }
}

dialog > header { display: flex; align-items: center; justify-content: space-between }

.eyebrow {
  color: var(--muted-foreground);
  font: 700 0.75rem var(--font-sans);
  letter-spacing: 0.08em;
  text-transform: uppercase;
}

@media (max-width: 52rem) {
  .page { padding-inline: 0.6rem }
  main { grid-template: "brief" "play" "aside" / minmax(0, 1fr) }
  .brief h2 { font-size: 1.35rem }

  /* A finger can't scroll the page by the board, so the board mustn't fill a short window. */
  .room { width: min(100%, (100svh - 3rem) * 760 / 620); margin-inline: auto }
}

@media (prefers-reduced-motion: reduce) {
  * { animation: none !important; transition: none !important }
}
