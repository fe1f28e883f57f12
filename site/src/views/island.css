.shallows { fill: #7fd6d022 }
.cliff { fill: #55504b; stroke: #2c3338 }
.grass { fill: #8dbb76; stroke: #c3dc9a; stroke-width: 1.5 }
text { fill: #16301f; font: 700 13px var(--font-heading); text-anchor: middle }

.island { cursor: var(--island-cursor); outline: none }
.island:hover .shallows { fill: #7fd6d044 }
.island:focus-visible .shallows { stroke: white; stroke-width: 2; stroke-dasharray: 5 4 }
.island.selected .shallows { stroke: white; stroke-width: 3 }
