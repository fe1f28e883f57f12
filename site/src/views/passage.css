.passage { flex: 1; min-width: 0; display: grid; gap: 4px; padding-bottom: 4px }
.line { display: flex; align-items: center }
.choices { flex-wrap: wrap; gap: 4px; font-size: 0.8rem }
h3 { margin: 0; margin-inline-end: auto; font-size: 0.9rem; white-space: nowrap }
select { width: auto; margin-inline-start: 6px }

.singer { padding-inline: 7px; color: var(--voice); font-size: 0.8rem }
.singer[aria-pressed="true"] { background: var(--voice); color: var(--ink) }
.singer[aria-pressed="false"] { text-decoration: line-through }

.picture { flex: 1; width: 0; height: 48px; border-radius: 6px; background: #08151d }
.picture path { stroke: var(--voice); stroke-width: 3; vector-effect: non-scaling-stroke }
.picture .left-out { opacity: 0.15 }
