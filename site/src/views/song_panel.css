.song :global(li:has([aria-current="true"])) { border-color: var(--gold); box-shadow: 0 0 0 1px var(--gold) }

.tempo { display: grid; grid-template-columns: minmax(0, 1fr) auto; gap: 8px; align-items: end }
.tempo [aria-pressed="true"] { background: var(--gold); color: var(--ink) }
.unit { font-size: 0.8rem; font-weight: normal }
