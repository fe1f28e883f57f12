.trail, .glow, .ripple, .goat { pointer-events: none }

.trail, .glow {
  fill: none;
  stroke: var(--voice);
  stroke-width: 8;
  stroke-linecap: round;
  stroke-linejoin: round;
}

.glow { stroke-width: 30; stroke-opacity: 0.2 }
.trail.planned { stroke-dasharray: 0 12 }

.ripple {
  fill: none;
  stroke: var(--voice);
  stroke-width: 2.5;
  opacity: 0;
  transform-box: fill-box;
  transform-origin: center;
  animation: spread calc(var(--step) * var(--steps)) ease-out;
}

.stride { animation: stride var(--step) linear }
.body { --facing: 1; scale: calc(var(--size, 1) * var(--facing)) var(--size, 1) }
.faces-left { --facing: -1 }
.voice-bass { --size: 1.25 }
.voice-bells { --size: 0.85 }

.ready .body { animation: appear 0.2s ease-out }
.hopping .body { animation: hop calc(var(--step) / 2) ease-out 2 alternate }
.grazing .body { rotate: calc(14deg * var(--facing)) }

.thought { fill: var(--cream); stroke: var(--voice); stroke-width: 2 }
text { fill: var(--ink); font: 700 15px var(--font-sans); text-anchor: middle }

@keyframes stride { from { translate: var(--back-x) var(--back-y) } }
@keyframes hop { to { translate: 0 -11px; rotate: calc(-7deg * var(--facing)) } }
@keyframes appear { from { opacity: 0; translate: 0 -14px } }
@keyframes spread { from { opacity: 1 } to { scale: 1.8 } }
