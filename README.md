# Troll Bridge Melodies

This is a music toy for the browser. You join islands with bridges, and each bridge has a note, a duration and a toll. Goats walk from home to pasture by the cheapest route, and sing the bridges that they cross. Trolls raise the tolls behind them, so the tune has to keep finding variations until the theme comes back. You can arrange the good parts into a song, and save it as a MIDI or WAV file.

The page synthesizes its own sound, and has no server. It's written in Stet, whose pages are experimental, and it has been tried only in Chromium.

## Make your first song

You need Stet, and Node 22.15 or later. Run this in the project's folder, and open http://127.0.0.1:8080 with your sound on.

    stet run --watch

1. Press **Tunes**, and choose **Two ways round**. You'll see four islands, four bridges with tolls of 1, 1, 5 and 4, and a goat called Pip.
2. Press **Play**. Pip takes the cheap way by Birch twice, and each time you hear two plucked notes, G4 and C5. The tolls rise behind Pip, so the third walk goes by Cairn, and you hear A4 and E4. The score under the map shows the notes as they go by.
3. Press **Pause** once you've heard those, after about seven seconds. The ledger, further down the page, has a row for each walk. Rows 1 and 2 are the Theme, for 2 and 6 coins, and row 3 is Variation 1, for 9.
4. Press the scissors on row 1, and then on row 3. The page says "Added 12 beats to the song.", and the Song panel shows a length of 0:08.
5. Press **Play song**, and you hear the six notes again: G4, C5, G4, C5, A4 and E4.
6. Press **Save WAV**. The browser downloads troll-bridge-song.wav, which lasts ten and a half seconds with its echo. **Save MIDI** downloads the same notes as troll-bridge-song.mid.

To build a fjord of your own, click the water for an island, and drag from an island for a bridge. Click a troll to set its bridge's note, duration and starting toll. You can add goats for bass, harmony and bells, each with its own home and pasture, and two sliders set the trolls' greed and patience. Tunes has four ready-made pieces and open water, and Help lists the keys.

## What's proved, and what's only tested

**These are proved** for every fjord and song, however they're changed:

- A goat leaves by a cheapest route, with ties always settled in the same way, and stays at home if it has none.
- Tolls rise and fall as the rules below say, and are never under their starting tolls.
- No goat plays thirteen variations in a row, unless the tolls start over in between.
- A phrase has its bridges' notes, durations and tolls.
- The song has exactly the notes of the goats that you kept in its passages, and is never longer than five minutes.
- The ledger is cleared, or a passage removed, only after you say yes.

The last of those is proved of the whole page. The other proofs cover the rules, and not the page that follows them. No proof covers a panic, such as a sum too large for 64 bits would cause.

**The rest is only tested.** That includes what your clicks ask for, and all that's then shown, heard, stored or put in a file. So it includes Undo, links, other tabs and crashes. Nothing checks the instruments' tone.

**A few things are checked as the page runs.** A fjord from a save or a link is refused if it breaks a proved rule, and so is a saved song. Each passage is checked as it's cut, so that no goat has two notes at once. A route is set to music only over bridges that are there, and a phrase is cut only after its start. If one of those last three checks fails, that's a bug, and it panics.

## The rules

Where a rule says *(proved)*, that covers all of it up to that word. Anything else is only tested.

### The fjord

- There's room for 20 islands and four goats. Bridges go both ways, with at most one between two islands.
- Every bridge joins two islands, and every goat's home and pasture are on the map *(proved)*.
- Raising an island, or setting or removing a bridge, loses nothing else. Sinking an island loses only that and its own bridges *(proved)*.
- The search for open water finds room for an island whenever there is some *(proved)*.

### Routes

- A goat that's at home, with a way to a pasture elsewhere, leaves on the next first or third beat of a bar. One with no route stays at home *(proved)*, in silence. One whose home is its pasture plays nothing.
- It leaves by a route that no other beats, at the prices posted as it leaves. The search for that route always ends *(proved)*.
- Of equally cheap routes, it takes the one whose islands come first in a fixed order, so there's only ever one best *(proved)*. That order is the alphabet's.
- It keeps to its route, however the prices change, until it has grazed for a beat. Its walk ends sooner just if it's sent away, or a bridge that it has yet to get across is removed *(proved)*. If it loses a bridge in that way, it starts over from home.
- The dotted trail of a goat at home is its theme if it's due, and otherwise the best route by the signs as they stand *(proved)*. It's shown in a pause, and doesn't foresee the tolls rising, falling or being dropped before the goat leaves.

### Tolls

- Every toll is a whole number of coins, and is never below its bridge's starting toll *(proved)*. There's no ceiling.
- A toll grows by the trolls' greed for each goat that reaches the far end of its bridge, and its troll adds nothing otherwise *(proved)*. A muted goat raises tolls too.
- Each time that a bridge has been empty for as long as the trolls' patience, its troll takes off a quarter of what it has added, rounded up. So a neglected bridge gets all the way back to its starting toll. A toll falls by itself only in that way, or because its troll relents *(proved)*.
- When a bridge is removed, what its troll had added is forgotten *(proved)*.
- The tolls start over at a reload or a rewind, and whenever another fjord takes this one's place. A run from one start of the tolls to the next is a *sitting*.

### Phrases

- A *phrase* is one goat's walk. Each crossing in it has its bridge's note, duration and posted toll, and begins where and when the last one ended. A plodding goat takes twice as long *(proved)*. The scale and the goat's voice set each note's pitch.
- A goat's *theme* is its best route at the starting tolls, and a phrase is called Theme just if it takes that route, with the bridges, home and pasture as they are when the goat leaves *(proved)*. Any other is a numbered *variation*.
- A phrase is fixed as its goat leaves, so a retuned bridge or a new pasture is heard from the next phrase.
- Each goat is heard in tune and in time, and four at once don't clip. A note that has begun keeps its length through a change of tempo. It's cut short if its goat is stopped or muted, or by Pause, and isn't taken up again after the pause.

### The theme's return

- Each voice has a count of variations, which starts at nothing, grows by one with each that it sets out on, and starts over with each theme. Nothing else in the music, and no change to the fjord, touches it *(proved)*. So a phrase counts even if it's muted or cut short, and the count outlasts sending the goat away. The page keeps it through a pause or a replay, and starts it over with the tolls.
- A goat whose last twelve phrases have all been variations is *due*. A troll *relents* just when a goat that's due sets out on a route over its bridge, and its toll is then the starting toll, whatever rise or fall came at the same moment. So no goat plays thirteen variations in a row in one sitting *(proved)*.
- In each step, the tolls first rise and fall as usual. Then the trolls relent on the theme of every goat that's due and about to leave, even if it would have been cheapest anyway. Then the goats leave, all at the same prices, and choose as they always do. The signs show the drop, and the ledger has the lower price.
- A goat that's still on such a bridge keeps its phrase, and raises the toll when it gets across.
- The trolls don't relent for a goat that can't leave. It stays due until it can.
- In each ready-made piece, as it comes, the melody's theme wanders off and keeps returning.

### The ledger

- Every new phrase is offered to the ledger once, as its goat leaves, and nothing else is *(proved)*. The ledger keeps the whole phrase and the tempo at which it began, even if the goat was muted or sent away, lost a bridge, or was cut short by a rewind.
- It keeps every phrase until you clear it, and keeps them in order through a rewind, a reload, a second tab and a clock that goes back.
- It's cleared only after you say yes *(proved)*.
- A new sitting is numbered after the latest that its tab knows of. Two sittings never share a number, unless they began at the same time of day, to the millisecond *(proved)*. Finding the latest is only tested.
- Each sitting is kept together, in the order that they began. So once another tab has begun a later sitting, this tab's new phrases go in below that one, and may not be at the top or even on the first page.
- The ledger marks where each sitting begins. If it's filtered, the mark is on the first of the sitting's rows that shows.
- While you point at the table, every row keeps its place, its number and its phrase, whichever tab is playing, unless the ledger is cleared. New rows are listed when the pointer leaves.

### Replays

- You can replay any phrase of the ledger, or all the goats from there to the end of its sitting, and you can save that stretch as MIDI. The replay and the file have the same notes, which are those of their phrases. With all the goats, they begin with the rest of any note that was being held.
- A replay's tempo is that of the last of its phrases to have begun *(proved)*. So a change of tempo is heard from the next phrase of any goat.
- A replay or a MIDI file cuts a goat's phrase short where its next begins, so no goat has two at once *(proved)*. No more is cut than has to be, and the notes that are left are unchanged.
- The song is replayed too, from its start or from any passage. Meanwhile the goats stand where they paused, and the score has no titles.
- In any replay the goats pause, muting is ignored, and nothing happens to the tolls or the ledger. It stops at its end, or if you stop it, press Play, begin another, clear the ledger or start the tolls over. The song also stops when it's changed, and that includes its tempo.

### Picking a passage

- Press the scissors on two rows of one sitting, in either order and on any pages, or on one row twice. Their *passage* joins the end of the song. Cancel, or Escape, drops a first pick. If the passage is refused, the first pick stays for another try.
- A passage lasts from the start of its earlier row to the earliest first or third beat of a bar that's at least a beat after both rows' phrases, as listed, are over *(proved)*.
- It holds what replaying all the goats would play in that time, at the same tempos, from the ledger as it then stands, whatever the filter. A note that's held over its start is taken up there, and one that's held over its end is cut there.
- A passage never changes by itself, so one that's picked too soon lacks the goats that have yet to leave. It's added all the same, with a warning that you can play on and pick it again. You're warned just if its rows are from this tab's present sitting, and playing on with nothing changed would send a goat out, muted or not, before the passage ends.

### The song

- You can add a passage, move it earlier or later, have it play 1 to 8 times, leave goats out and bring them back, or remove it. Each does just that, and changes no other passage *(proved)*. With every goat left out, a passage is a rest.
- A passage is removed only after you say yes *(proved)*, since Undo belongs to the fjord alone.
- The song has exactly its passages' notes, in order, with their repeats, with no gap and without the goats left out. Whatever its tempo, each note has the same goat, pitch, beat and number of beats *(proved)*.
- No goat has two notes at once in the song, if it has none in a passage *(proved)*. That rests on the check that's made as each passage is cut.
- The song's tempo is either *As played*, where it has exactly the tempos at which its passages were picked, or a whole number from 50 to 200 beats a minute, which all of it then follows. Setting it changes no passage, and no other change to the song touches it *(proved)*. So it covers repeats, rests and passages that are added later, and an empty song keeps it. It has nothing to do with the fjord's Tempo slider, the goats or the ledger's replays.
- To set the tempo, type a number in the song's panel, and press Enter or leave the field. To go back, press As played or empty the field. A new song, or one that was saved before songs had a tempo, is As played.
- The song is never longer than five minutes at its tempo, so a faster song has room for more. A new passage, more repeats or another tempo, even As played, is refused as too long just if it would pass that. A change that's refused changes nothing *(proved)*.
- The playing and both files have the song's notes at the same times, and the length that's shown is theirs. A length that's halfway between two seconds shows the later.
- A note that's held through a change of tempo follows it, unlike in a replay of the ledger. Otherwise it could run into its goat's next note, and the MIDI file would differ.

### The song's files

- The song is saved as MIDI, or as a WAV file of 44,100 Hz, 16 bits and two channels, with the page's instruments and echo, and three more seconds to ring out. A file has the song as it was when you asked.
- One WAV is made at a time. Making it is silent, and the music plays on meanwhile. A WAV that would clip is turned down as a whole.
- Once the page has loaded, neither file needs the network, and both are the same without it. Offline, the page may have to do more of a WAV's work on its own thread, so on a slow device the music can stumble meanwhile.
- A message that a WAV couldn't be made stays until you dismiss it or ask for another.

### Saving and sharing

- The browser keeps one fjord, the ledger and one song. The fjord and the song outlast a browser that's killed, and a tab that missed another's change to either doesn't write over it. You're told if a saved fjord or song can't be read.
- Only your changes to the song alter it. Clearing the ledger, rewinding, and changing or replacing the fjord never do.
- Share copies a link with your whole fjord in it, but not the song. Opening a link asks first if the fjord that you last had is your own. It opens after a crash just as it does after a normal close.
- If you replace a fjord of your own, by a link or from Tunes, it stays under Tunes in every tab that was showing it, as that tab last showed it, until you leave that tab. That holds however late the tab hears of it. A ready-made piece isn't listed, no fjord is listed twice, and neither building nor Undo lists anything.

## For the next programmer

    stet test            # runs the tests
    stet test --scripts  # also tries the built page and its sound, with Python 3.10 or later
    stet prove           # proves the claims
    stet release         # writes the site to site/dist

| Folder | What's there |
|-|-|
| site/src/rules | Plain functions and their claims. One step of the music is `Performance.advance`. |
| site/src/state | The vars and what changes them. safekeeping.stet keeps the fjord safe, and player.stet keeps time. |
| site/src/sound | The synthesizer, which also makes the WAV files. |
| site/src/views | What the page draws. |
| site/test | Scripts that open the built page in Chromium. What they share is in support/. |

Tests are beside what they test, and share site/src/helpers.tests. Some try random input: a performance is compared with a plain model while the fjord is changed, passages and their warnings are compared with what's played, and several tabs play, build and replace fjords at once. The scripts record the page's sound, listen to its WAV files, kill the browser, and play the largest fjord, of 190 bridges. The spec functions, model.tests and `all_routes` only look like copies of the code that they check, so keep them apart from it.

**Run site/slow/densest_song.py after any change of styles.** It checks that the densest song, of 8,000 notes in 500 passages, plays on without a hitch while its WAV is made, online and offline. Each WAV takes about a minute, so `stet test` doesn't run it. A `:has()` rule on the whole page once made that three times slower, and nothing else noticed.

    stet build && SITE=site/tmp/site site/slow/densest_song.py

**Opening a link after a crash relies on something that Stet doesn't promise.** What a crash took comes back a moment after the page opens, and nothing announces that. So `await_recovery` in safekeeping.stet asks for a file, since such a request has been seen to wait its turn behind the recovery, and a link waits for the answer. site/test/crash_link.py and crash_link_losses.py fail if that changes.

The page uses Stet's look, icons, data table, sortable list, undo, dialogs, toasts, menus, tooltips and shortcuts. It leaves out extra/zoomable, which pans by the drags and arrow keys that the map needs for building. It also leaves out tabs and extra/panes, since the map has a fixed shape and the panels are best seen together.
