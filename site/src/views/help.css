b { color: var(--gold) }
.help { width: min(52rem, 100% - 2rem); max-width: none }
