header { display: flex; align-items: baseline; justify-content: space-between }
.chalk-marks { pointer-events: none }
.cross { stroke: var(--chalk); stroke-width: 3; stroke-linecap: round; opacity: 0.7 }
.outline { fill: none; stroke: var(--chalk); stroke-width: 2.5; stroke-dasharray: 9 6; opacity: 0.6 }
