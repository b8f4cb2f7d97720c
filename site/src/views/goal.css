header { display: flex; align-items: baseline; justify-content: space-between }
.chalk-marks { pointer-events: none }
.cross { stroke: var(--chalk); stroke-width: 3; stroke-linecap: round; opacity: 0.7 }
