# Reviews

## 2027-01-08, of edb54b7

This looked where the review below didn't: at routes and tolls, building, the keys, links and the ledger's table. One small bug was found. No wrong route, note or toll was, and no panic. The code hasn't changed since that review, so its bug and its questions still stand.

### Bug: after a second tab has played, the ledger's rows move under the pointer

- **Input.** In a new Chromium profile, play Morning crossing for a second, and pause. Open the page in a second tab, play for 22 seconds, pause, and close that tab. The ledger has 15 phrases. In the first tab press Play, rest the pointer on the top row's scissors for 7 seconds, and click twice.
- **Right answer.** The top row stays row 15, Gruff's Variation 2 (C2 C3 A2 E3), and that's what is picked. The ledger says "New rows wait while you point" all the while, and its rows do hold still if the same playing is done in one tab.
- **What it did.** The rows shifted under the pointer as new phrases began. The top row still said 15, but had become Gruff's Theme (C2 E3 G3), and the song got that phrase's passage. The rows moved in four runs out of four. No phrase was lost.

### For the owner to decide

1. **After a second tab has played, new phrases aren't at the top of the ledger.** In the steps above, the four new phrases went in below the closed tab's thirteen, and those were renumbered. Page 1 kept the same ten phrases, so the ledger seemed to have missed what was just heard. That lasts until the tolls start over. It keeps each sitting together, but is that worth hiding the newest phrase?
2. **A link that opens in a new tab can cost the player their fjord, though their own tab stays open.** Build something, open a shared link in a second tab, press Replace it, and close that tab. The first tab now has the link's fjord, with Undo disabled and nothing of the player's under Tunes. The question does say "until you leave this page", but a link usually opens in a new tab, and the player may think that the first still has their work.
3. **Save WAV needs the network.** Load the page, go offline, and save a song as WAV. It says only "The WAV file couldn't be made." It works once the network is back, but that message stays up beside the finished download. README.md says that the page has no server, and doesn't mention this.

### What was tried

All of it was in the built page in Chromium, with real mouse, key and touch events. The gate wasn't run.

- **Routes, tolls and notes:** 40 random fjords of up to 20 islands and 190 bridges, many full of ties, each played for 300 beats on a stepped clock. All 4,555 phrases and the final signs matched a model written for this review. The trolls relented 12 times.
- **Building:** five window sizes, and a phone's map magnified and zoomed; drags that end outside the map or the window; Escape, Undo and a right click in mid-drag; a 21st island; and 242 steps of Undo.
- **Keys:** shortcuts in a select, on a slider and behind a dialog.
- **Links:** the largest fjord through Share and back; a link without its padding, percent-encoded, with a query or with a full stop after it; a second link while the first is asking; and Back and Forward.
- **The ledger and storage:** clearing from a later page or just before a reload, a browser killed in mid-play, storage that's blocked, and coming Back to a page that another tab has changed. A ledger of 150,000 phrases loaded in 4 seconds and played on.
- **3,000 random clicks, drags and keys** among playing and replaying. The signs and the goats' panel always agreed with the saved fjord, and 123 MIDI files had no stuck or overlapping note.
- **Twenty minutes of four goats at 200,** in real time. The page's heap didn't grow. Notes kept within about 10 ms of the beat on an idle machine, and some slipped by 70 ms or so while other browsers were busy on it.

## 2027-01-08, of d264a87

One small bug was found. No wrong note, wrong toll, lost work or panic was.

### Bug: after a crash, a shared link is dropped without a word

- **Input.** In a new Chromium profile, open the page, choose Open water from Tunes, and wait 8 seconds. Press Add an island six times, wait 15 seconds, and kill the browser. Start it again, straight at a link that Share made. Mine had Two ways round with a fifth island.
- **Right answer.** The page asks "Replace your fjord with the one in this link?", and opens the link's fjord after a yes. It does just that if the browser was closed normally, and README.md says that a link has the whole fjord in it.
- **What it did.** It showed my own eight islands, with no question and no message, and took the link out of the address bar. The link's fjord wasn't under Tunes, and Undo was disabled. That happened three times out of three.
- **Also seen** after building on Morning crossing in a first visit, and after only choosing Round in the mist in place of building. In those runs the link's fjord showed for about 40 ms first. It didn't happen when I had also added an island before the wait of 8 seconds. The player's own fjord always survived.

### For the owner to decide

README.md states each of these, so none counts as a bug.

1. **A row that's picked too soon gives a thinner passage, with no warning.** Play Round in the mist, pause when the ledger has four rows, and pick row 2 twice. That's 10 beats with 15 notes. Play on and pick it again, and the same 10 beats have 22. The first passage never gets the other seven. Should the page say so, or wait for them?
2. **As played can be refused.** Take a song of exactly 5:00, set it to 200, and add 4 beats. It shows 2:25, and As played is refused until the song is shortened, though the ticket says that the player can go back. The refusal doesn't say by how much. Is that the rule that you want?
3. **A song that can't be read is out of the player's reach.** With its save cut short, the page says so and starts an empty song. The old text is kept in the browser at the next change, but the page offers no way to get at it.

### What was tried

All of it was in the built page in Chromium, mostly with real mouse, key and touch events. The gate wasn't run.

- **The song's tempo:** 49, 201, fractions and text that's no number; the arrows and Ctrl+Z in the field; typing slowly while the goats play; and pressing Play, Stop, As played or Save straight after typing, by mouse and at a phone's size.
- **The song:** four goats at 50, 137 and 200, where the page and the WAV had each of the MIDI file's notes at its time; a song that's all rest; a change while a WAV is made; dragging passages; a double click on Remove; and the edge of five minutes.
- **Storage:** two tabs that change the tempo or play at once, a hidden tab, a killed browser, and full storage. Five saved songs and five links that each break one rule were all refused with a message.
- **A ledger of up to 40,000 phrases:** loading, playing, replaying, picking and clearing. With 20,000, a MIDI file of them all, and a pick from the first to the last. None took much over a second, and the beat held.
