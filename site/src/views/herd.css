.trail, .goat { pointer-events: none }

.trail { fill: none; stroke: var(--voice); stroke-width: 6; stroke-linecap: round; stroke-linejoin: round }
.trail.planned { stroke-width: 7; stroke-dasharray: 0 11 }

.stride { animation: stride var(--step) linear }
.body { --facing: 1; scale: calc(var(--size, 1) * var(--facing)) var(--size, 1) }
.faces-left { --facing: -1 }
.voice-bass { --size: 1.25 }
.voice-bells { --size: 0.85 }

.ready .body { animation: appear 0.2s ease-out }
.hopping .body { animation: hop calc(var(--step) / 2) ease-out 2 alternate }
.grazing .body { rotate: calc(14deg * var(--facing)) }

.thought { fill: var(--cream); stroke: var(--voice); stroke-width: 2 }
text { fill: var(--ink); font: 700 15px var(--font-sans); text-anchor: middle }

@keyframes stride { from { translate: var(--back-x) var(--back-y) } }
@keyframes hop { to { translate: 0 -11px; rotate: calc(-7deg * var(--facing)) } }
@keyframes appear { from { opacity: 0; translate: 0 -14px } }
