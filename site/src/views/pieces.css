.carton { fill: var(--carton, #e9bd84); transition: fill 0.2s }
.carton-side { fill: var(--carton-side, #a87843); transition: fill 0.2s }
.tape { fill: #fff; opacity: 0.4 }

.handle { fill: var(--brass) }
.handle-side { fill: #a87d12 }
.handle-face { fill: #ffe9a3; stroke: #d9a520; stroke-width: 1.5 }

text { text-anchor: middle; fill: var(--ink) }
.letter { font: 700 32px var(--font-heading) }
.variable { font-size: 26px; font-style: italic }
.tail-mark { font: 700 13px var(--font-sans) }

.arrow { color: #8fdcff }
.field-prev, .field-item, .field-right { color: #ff9dbb }
.from-handle { color: var(--brass) }
.shaft { fill: none; stroke: currentColor; stroke-width: 5; stroke-linecap: round }
.head { fill: currentColor; stroke: currentColor; stroke-width: 3; stroke-linejoin: round }
.tail { fill: currentColor; stroke: var(--floor); stroke-width: 2 }

.chalk { opacity: 0.7 }
.chalk .shaft { stroke-width: 3; stroke-dasharray: 1 8 }
.chalk .head { fill: var(--floor); stroke-width: 2 }
.chalk .tail { fill: var(--floor); scale: 0.7 }
.chalk.field-next .tail { display: none }
.chalk .tail-mark { fill: currentColor }

/* A diagram is drawn small, so its lines are heavier. */
.diagram { display: block; width: 100%; border-radius: 12px; background: var(--floor) }
.diagram .shaft { stroke-width: 7 }
.diagram .head { stroke-width: 9 }
