.song :global(li:has([aria-current="true"])) { border-color: var(--gold); box-shadow: 0 0 0 1px var(--gold) }
