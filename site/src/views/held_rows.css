/* `:has(:hover)` on the whole page would need no class, but it makes a long song stumble, and its
   WAV take three times as long. site/slow/densest_song.py catches that. */

/* The pointer passes through a tooltip without leaving the table. */
.holding-rows :global([popover]:has(> [role="tooltip"])) { pointer-events: none }

/* If anything above the table grows, the browser scrolls to keep the table where it is. */
.holding-rows :global(:is(header, .stage, aside, .picking)) { overflow-anchor: none }
