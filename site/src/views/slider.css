label { gap: 2px }
label > span { display: flex; justify-content: space-between; gap: 8px }
.reading { color: var(--muted-foreground); font-weight: normal }
input { width: 100% }
