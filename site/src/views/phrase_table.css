.ledger { grid-area: ledger }
.tally { margin-inline-end: auto }
.singer { color: var(--voice) }
.theme { color: var(--gold); font-weight: 700 }
.actions { display: flex }
.notes { display: flex; flex-wrap: wrap; gap: 2px; margin-bottom: 2px }

.notes span {
  width: calc(18px + 8px * var(--steps));
  padding: 0 4px;
  border-radius: 4px;
  background: oklch(0.88 0.075 var(--hue));
  color: var(--ink);
  font-size: 0.75rem;
  font-weight: 700;
  white-space: nowrap;
}

.ledger :global(tr:has(.replaying)) { --row-background: var(--accent) }

/* The newest row is first, so the line between two sittings goes under the later one's first row. */
.opening { display: block; color: var(--cream); font-size: 0.8rem; white-space: nowrap }
.ledger :global(:is(tr:has(.opening), tr:has(.opening) > *)) { border-bottom-color: var(--cream) }

.picking { flex-wrap: nowrap; height: 3.5rem; padding-inline: 10px; border-radius: var(--radius); outline: none }
.picking { background: var(--muted); color: var(--muted-foreground); font-size: 0.85rem }
.picking p { flex: 1; margin: 0; line-height: 1.25 }
.picking.has-pick { position: sticky; top: 4px; z-index: 5; color: var(--cream); box-shadow: 0 0 0 1px var(--gold) }
.actions :global([aria-current="true"]) { background: var(--gold); color: var(--ink) }
.ledger :global(tr:has([aria-current="true"])) { --row-background: color-mix(in srgb, var(--gold) 14%, var(--card)) }
