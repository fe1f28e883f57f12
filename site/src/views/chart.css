.frame { overflow-x: auto }
.magnified svg { min-width: 760px }
.magnify { display: none; width: 100%; border-radius: 0 }

@media (max-width: 700px) {
  .magnify { display: block }
}

svg {
  display: block;
  width: 100%;
  max-width: none;
  background: radial-gradient(ellipse at 50% 35%, #1d5a6b, #133f52 60%, #0e2d3f);
  user-select: none;
}

.waves { fill: none; stroke: #9fe0e626; stroke-width: 1.5; stroke-linecap: round }
.water { fill: transparent }

.tool-build { --island-cursor: crosshair }
.tool-build .water { cursor: copy }
.tool-move { --island-cursor: move }

.draft { fill: none; stroke: #ffffff55; stroke-width: 4; stroke-dasharray: 8 6; pointer-events: none }
.draft.possible { stroke: var(--gold) }
