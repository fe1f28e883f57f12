.score { display: block; width: 100%; min-height: 110px; background: #08151d }
.roll { transition: translate var(--step) linear }
.bar { stroke: #ffffff12 }
.playhead { stroke: var(--gold); opacity: 0.7 }

.note { fill: var(--voice) }
.note.sounding { stroke: white; stroke-width: 1.5 }
.note.ahead { opacity: 0.4 }
.note.silenced { opacity: 0.15 }

text { fill: var(--muted-foreground); font: italic 14px var(--font-heading) }
.theme { fill: var(--gold); font-weight: 700 }
.prompt { fill: var(--cream); font-size: 17px }
