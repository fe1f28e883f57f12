b { color: var(--gold) }
