.drawn { pointer-events: none }
.stray { --carton: #b9bdb8; --carton-side: #7d8583 }
.stray-mark { fill: none; stroke: #ff8a73; stroke-width: 5; stroke-dasharray: 9 6 }
