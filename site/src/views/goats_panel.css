.row { --gap: 6px }
.row:empty { display: none }
.add { color: var(--voice) }

.goat-card { display: grid; grid-template-columns: 44px 1fr auto auto auto; align-items: center; gap: 6px 1px }
.goat-card > svg { width: 38px; height: 38px }
.goat-card :global([aria-pressed="true"]) { background: var(--voice); color: var(--ink) }
h3 { color: var(--voice); font-size: 1rem }
h3 small { color: var(--muted-foreground); font-weight: normal }
.who p { margin: 0; font-size: 0.8rem; white-space: nowrap }

.journey { grid-column: 1 / -1; display: flex; align-items: center; gap: 7px; color: var(--voice) }
select { flex: 1; min-width: 0; color: var(--foreground) }
