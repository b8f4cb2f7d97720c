.stars { display: inline-flex; gap: 0.1em; color: #8a857a99 }
.stars > span { display: flex }
.earned { color: #c98f00 }
.earned :global(svg) { fill: var(--brass) }

.fresh { font-size: 1.7rem }
.fresh .earned { animation: pop 0.4s 0.1s backwards cubic-bezier(0.3, 1.8, 0.5, 1) }
.fresh .earned:nth-child(2) { animation-delay: 0.3s }
.fresh .earned:nth-child(3) { animation-delay: 0.5s }

@keyframes pop { from { scale: 0; rotate: -70deg } }
