.inspector.panel { border-color: var(--gold) }

.keys { display: flex; gap: 2px }

.keys button {
  flex: 1;
  min-width: 0;
  padding: 34px 0 6px;
  border-radius: 2px 2px 7px 7px;
  background: oklch(0.4 0.055 var(--hue));
  color: white;
  font-size: 0.75rem;
  font-weight: 700;
  text-align: center;
  justify-content: center;
}

.keys button:hover { background: oklch(0.5 0.07 var(--hue)) }
.keys button[aria-pressed="true"] { background: oklch(0.88 0.075 var(--hue)); color: var(--ink) }

.lengths { display: flex; width: 100% }
.lengths button { flex: 1; padding-inline: 0 }
.lengths svg { width: 24px; height: 24px }
.asking { color: var(--gold) }

.roles { display: grid; grid-template-columns: 1fr 1fr; gap: 6px }
.roles button { padding-inline: 6px; color: var(--voice) }
.roles button[aria-pressed="true"] { background: var(--voice); color: var(--ink) }

/* With no room beside the map, the panel rises from the foot of the window. */
@media (max-width: 1080px) {
  .inspector.panel {
    position: fixed;
    inset: auto 8px 8px auto;
    z-index: 10;
    width: min(100% - 16px, 380px);
    max-height: 60dvh;
    overflow-y: auto;
    box-shadow: 0 0 24px black;
  }
}
