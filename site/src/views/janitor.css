.pan-back { fill: #8f3a2e }
.pan-base { fill: #e2604a }
.pan-handle { stroke: #e2604a; stroke-width: 13; stroke-linecap: round }

.janitor { transition: transform 0.35s ease-in-out; pointer-events: none; stroke-linecap: round }
.shadow { fill: #0005 }
.boots { fill: #6b4226 }
.shirt { fill: #f4efe2 }
.sleeve { stroke: #f4efe2; stroke-width: 9 }
.overalls { fill: #4a8bd4 }
.buttons { stroke: var(--brass); stroke-width: 4 }
.skin { fill: #e8b088 }
.nose { fill: #d98566 }
.eyes { stroke: var(--ink); stroke-width: 3.4 }
.whiskers { fill: #fff }
.stick { stroke: #c08f57; stroke-width: 4.5 }
.bristles { fill: #f3d270 }
.binding { stroke: #e2604a; stroke-width: 5 }

.broom { transform-origin: 33px 6px }
.working .broom { animation: brush 0.125s ease-in-out infinite alternate }
.pleased .figure { animation: hop 0.22s 0.35s ease-out 6 alternate }

@keyframes brush { from { rotate: 16deg } to { rotate: -24deg } }
@keyframes hop { to { translate: 0 -12px } }
