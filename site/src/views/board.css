.floor { fill: var(--floor); transition: fill 0.8s }
.won .floor { fill: #1b4f48 }
.tile { fill: #fff; opacity: 0.028 }

.reach {
  fill: #ffffff12;
  stroke: #ffffff55;
  stroke-width: 1.5;
  animation: spread 0.2s ease-out;
}

@keyframes spread { from { scale: 0.3; opacity: 0 } }

.placed { transition: transform 0.55s cubic-bezier(0.2, 0.7, 0.3, 1) }
.tumbler { transition: scale 0.55s, rotate 0.55s }
.in-pan { scale: 0.55; rotate: 368deg }
.placed:nth-child(odd) .in-pan { rotate: 350deg }

/* A swept box may slide over others on its way to the dustpan, and mustn't take their clicks. */
.swept { --carton: #b9bdb8; --carton-side: #7d8583; pointer-events: none }
.litter { filter: grayscale(1); opacity: 0.5; pointer-events: none }

.pointer { cursor: grab }
.grip { fill: none; stroke: transparent; stroke-width: 26 }
.tail-grip { fill: transparent }
.aiming .pointer:not(.in-hand) { opacity: 0.45 }

/* With an arrow in hand, only the grips take clicks, since they keep off the lit boxes. */
.aiming .pointer { pointer-events: none }
.aiming .grip { pointer-events: stroke }
.aiming .tail-grip { pointer-events: fill }

.in-hand, .traced, .pointer:hover { filter: brightness(1.2) drop-shadow(0 0 6px #fffc) }
.dragging .in-hand { opacity: 0.2 }
.dragging .piece, .dragging .pointer { cursor: grabbing }
.loose { pointer-events: none; filter: drop-shadow(0 4px 3px #0008) }
.won .piece, .won .pointer { cursor: default }
