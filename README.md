# Troll Bridge Melodies

A music toy for the browser. Goats walk from home to pasture by the cheapest route, and sing the bridges that they cross. Trolls raise the toll behind them, so the tune has to keep finding variations. The page synthesizes its own sound, and has no server.

It's written in Stet, whose pages are experimental. It has been tried only in Chromium.

    stet run --watch    # serves it at http://127.0.0.1:8080, with Node 22.15 or later
    stet test           # runs the tests
    stet prove          # proves the claims
    stet release        # writes the site to site/dist

## How to play

- **Press Play.** The score under the map shows the theme leaving and coming back. Tunes has three more pieces, and open water for your own.
- **Build.** Click the water for an island, and drag from an island for a bridge. Click a troll to set its bridge's note, duration and starting toll.
- **Add goats** for bass, harmony and bells, each with its own home and pasture. Two sliders set the trolls' greed and patience.
- **Replay** any phrase from the ledger, or all the goats from there to the next rewind. That stretch can be saved as MIDI too.
- **Share** copies a link with your whole fjord in it. Help lists the keys.

The fjord and the ledger are saved in the browser. Tolls start over at a reload or a rewind.

## The rules

### Proved

These are proved for every fjord, in site/src/rules.

- A goat leaves by a route that no other beats, at the prices posted as it leaves.
- Of equally cheap routes, it takes the one whose islands come first in a fixed order. That this is the alphabet's order is tested.
- A goat with no route stays at home. One that has bridges to its pasture leaves on the next first or third beat of a bar.
- Every toll is a whole number of coins, and is never below its bridge's starting toll.
- A troll adds its greed to the toll for each crossing. Each time that its patience runs out, it takes off a quarter of what it has added, rounded up, so a neglected bridge gets all the way back to its starting toll. Telling each troll of its traffic is only tested.
- Every bridge joins two islands, and every goat's home and pasture are on the map.

The search for a route is also proved to end. The proofs don't cover a sum that overflows 64 bits.

### Only tested

- A goat keeps to its route until it reaches the pasture, however the prices change.
- The notes sent to the synthesizer are those of each goat's route, so a goat with no route is silent. The tests run the synthesizer, but don't listen to it.
- The ledger keeps every phrase until you clear it. A replay has the phrase's own notes and tempo, and leaves the tolls alone.
- In each of the four ready-made pieces, the melody's theme wanders off and keeps returning.
- All that the page draws, and its gestures, undo, saving, links and MIDI files.

### Where the brief is silent

- **The theme isn't forced to return.** A goat's theme is its route at the starting tolls. In a fjord of your own, variations or other goats that share its bridges can keep it too dear for good.
- Tolls have no ceiling, and rise when a goat reaches the far end. Bridges go both ways, with at most one between two islands. There's room for 20 islands and four goats.
- A phrase is fixed, and written in the ledger, as its goat leaves. So a retuned bridge or a new pasture is heard from the next phrase.
- If a bridge ahead is removed, the goat starts over from home. The ledger keeps the whole phrase that it set out to play, as it does after a rewind.
- A muted goat still raises tolls, and is heard in a replay. A goat whose home is its pasture plays nothing.

## The code

In site/src, rules/ has plain functions and their claims, state/ has the vars and what changes them, sound/ has the synthesizer, and views/ draws the page. Tests are beside what they test.

The page uses Stet's look, icons, data table, undo, dialogs, toasts, menus, tooltips and shortcuts. It leaves out extra/zoomable, which pans by the drags and arrow keys that the map needs for building. It also leaves out tabs and extra/panes, since the map has a fixed shape and the panels are best seen together.
