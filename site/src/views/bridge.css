.shadow { stroke: #04141c55; stroke-width: 15 }
.beams { stroke: #46301f; stroke-width: 13 }
.planks { stroke: #8d6c4b; stroke-width: 17; stroke-dasharray: 6 2 }

.sign { color: var(--ink) }
.reach { fill: transparent }
.board { stroke: var(--ink); stroke-width: 1.2 }
text { fill: var(--ink); font: 700 14px var(--font-sans); text-anchor: middle }

.deck, .sign { cursor: pointer; outline: none }
.sign:is(:hover, :focus-visible, .selected) .board { stroke: white; stroke-width: 3 }
.selected .beams { stroke: white; stroke-width: 23 }

/* A coin is drawn afresh whenever its toll changes, which flips it. */
.coin { transform-box: fill-box; transform-origin: center; animation: flip 0.3s ease-out }
.coin rect { fill: var(--gold); stroke: #8a5d10; stroke-width: 2 }
@keyframes flip { from { scale: 0.2 1.15 } }
