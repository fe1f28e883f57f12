.toolbar { display: flex; flex-wrap: wrap; align-items: center; gap: 4px; padding: 7px 10px }
.segmented { margin-inline-end: auto }
.hint { flex: 1; margin: 0 8px; color: var(--muted-foreground); font-size: 0.85rem }

@media (max-width: 700px) {
  .hint { flex-basis: 100%; order: 1; margin-inline: 0 }
}
