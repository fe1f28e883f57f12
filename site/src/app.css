.app { max-width: 1560px; margin-inline: auto; padding: 12px 18px 32px }

header { display: flex; flex-wrap: wrap; align-items: center; gap: 8px 20px; margin-bottom: 12px }
hgroup { margin-inline-end: auto }
h1 { font-size: 1.55rem; line-height: 1.2 }
hgroup p { margin: 0; color: var(--muted-foreground); font-size: 0.85rem }
.extras { --gap: 0px }

main {
  display: grid;
  grid-template: "stage side" auto "ledger side" 1fr / minmax(0, 1fr) 320px;
  gap: 14px;
  align-items: start;
}

.stage.panel { grid-area: stage; padding: 0; overflow: hidden }
aside { grid-area: side; --gap: 14px }

@media (max-width: 1080px) {
  .app { padding-inline: 10px }
  main { grid-template: "stage" "side" "ledger" / minmax(0, 1fr) }
}

@media (max-width: 700px) {
  header { gap: 8px 0; justify-content: space-between }
  hgroup { flex-basis: 100% }
  .extras :global(button) { padding-inline: 6px }
  .extras :global(svg) { display: none }
}
