.ledger { grid-area: ledger }
.tally { margin-inline-end: auto }
.singer { color: var(--voice) }
.theme { color: var(--gold); font-weight: 700 }
.actions { display: flex }
.notes { display: flex; flex-wrap: wrap; gap: 2px; margin-bottom: 2px }

.notes span {
  width: calc(18px + 8px * var(--steps));
  padding: 0 4px;
  border-radius: 4px;
  background: oklch(0.88 0.075 var(--hue));
  color: var(--ink);
  font-size: 0.75rem;
  font-weight: 700;
  white-space: nowrap;
}

.ledger :global(tr:has(.replaying)) { --row-background: var(--accent) }

/* The newest row is first, so the line between two sittings goes under the later one's first row. */
.opening { display: block; color: var(--cream); font-style: italic; white-space: nowrap }
.ledger :global(tr:has(.opening)) { border-bottom: 3px double var(--muted-foreground) }
