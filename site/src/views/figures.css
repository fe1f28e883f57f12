path { stroke-linecap: round; stroke-linejoin: round }
.ink { fill: var(--ink) }
.coat, .blanket, .skin, .nose, .hair, .grin, .line { stroke: var(--ink); stroke-width: 1.1 }
.line { fill: none }
.coat { fill: var(--cream) }
.blanket { fill: var(--voice) }
.legs { fill: none; stroke: var(--cream); stroke-width: 2.8 }
.horn { fill: none; stroke: #e3c493; stroke-width: 2.4 }
.fir { fill: #2d6a4c; stroke: #1b4635 }

.troll { --skin: #93b37f; transition: scale 0.35s cubic-bezier(0.3, 2, 0.6, 1) }
.troll.asleep { --skin: #7b9a92 }
.troll.gloating { --skin: #b6c061 }
.skin { fill: var(--skin) }
.nose { fill: color-mix(in srgb, var(--skin) 55%, #f0917a) }
.hair { fill: #d2703f }
.asleep .hair { fill: #8d6d55 }
.eye, .grin { fill: white }
.gloating .eye { fill: var(--gold) }

.note-symbol { fill: currentColor; stroke: currentColor; stroke-width: 1.4 }
.note-symbol path, .hollow { fill: none }
