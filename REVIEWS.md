# Reviews

## 2027-01-08, of d264a87

One small bug was found. No wrong note, wrong toll, lost work or panic was.

### Bug: after a crash, a shared link is dropped without a word

- **Input.** In a new Chromium profile, open the page, choose Open water from Tunes, and wait 8 seconds. Press Add an island six times, wait 15 seconds, and kill the browser. Start it again, straight at a link that Share made. Mine had Two ways round with a fifth island.
- **Right answer.** The page asks "Replace your fjord with the one in this link?", and opens the link's fjord after a yes. It does just that if the browser was closed normally, and README.md says that a link has the whole fjord in it.
- **What it did.** It showed my own eight islands, with no question and no message, and took the link out of the address bar. The link's fjord wasn't under Tunes, and Undo was disabled. That happened three times out of three.
- **Also seen** after building on Morning crossing in a first visit, and after only choosing Round in the mist in place of building. In those runs the link's fjord showed for about 40 ms first. It didn't happen when I had also added an island before the wait of 8 seconds. The player's own fjord always survived.

### For the owner to decide

README.md states each of these, so none counts as a bug.

1. **A row that's picked too soon gives a thinner passage, with no warning.** Play Round in the mist, pause when the ledger has four rows, and pick row 2 twice. That's 10 beats with 15 notes. Play on and pick it again, and the same 10 beats have 22. The first passage never gets the other seven. Should the page say so, or wait for them?
2. **As played can be refused.** Take a song of exactly 5:00, set it to 200, and add 4 beats. It shows 2:25, and As played is refused until the song is shortened, though the ticket says that the player can go back. The refusal doesn't say by how much. Is that the rule that you want?
3. **A song that can't be read is out of the player's reach.** With its save cut short, the page says so and starts an empty song. The old text is kept in the browser at the next change, but the page offers no way to get at it.

### What was tried

All of it was in the built page in Chromium, mostly with real mouse, key and touch events. The gate wasn't run.

- **The song's tempo:** 49, 201, fractions and text that's no number; the arrows and Ctrl+Z in the field; typing slowly while the goats play; and pressing Play, Stop, As played or Save straight after typing, by mouse and at a phone's size.
- **The song:** four goats at 50, 137 and 200, where the page and the WAV had each of the MIDI file's notes at its time; a song that's all rest; a change while a WAV is made; dragging passages; a double click on Remove; and the edge of five minutes.
- **Storage:** two tabs that change the tempo or play at once, a hidden tab, a killed browser, and full storage. Five saved songs and five links that each break one rule were all refused with a message.
- **A ledger of up to 40,000 phrases:** loading, playing, replaying, picking and clearing. With 20,000, a MIDI file of them all, and a pick from the first to the last. None took much over a second, and the beat held.
