# Troll Bridge Melodies

A music toy for the browser. Goats walk from home to pasture by the cheapest route, and sing the bridges that they cross. Trolls raise the toll behind them, so the tune has to keep finding variations, until they relent and the theme comes back. The page synthesizes its own sound, and has no server.

It's written in Stet, whose pages are experimental. It has been tried only in Chromium.

    stet run --watch     # serves it at http://127.0.0.1:8080, with Node 22.15 or later
    stet test            # runs the tests
    stet test --scripts  # also tries the built page and its sound, with Python 3.10 or later
    stet prove           # proves the claims
    stet release         # writes the site to site/dist

## How to play

- **Press Play.** The score under the map shows the theme leaving and coming back. Tunes has three more pieces, and open water for your own.
- **Build.** Click the water for an island, and drag from an island for a bridge. Click a troll to set its bridge's note, duration and starting toll.
- **Add goats** for bass, harmony and bells, each with its own home and pasture. Two sliders set the trolls' greed and patience.
- **Replay** any phrase from the ledger, or all the goats from there to the next rewind. That stretch can be saved as MIDI too.
- **Make a song** of the good parts, by picking rows of the ledger, and give it one tempo if you like.
- **Share** copies a link with your whole fjord in it. Opening one asks first if the fjord that you last had is your own, even after a crash. Help lists the keys.

The page saves one fjord, the ledger and one song in the browser. Tolls start over at a reload or a rewind, and whenever another fjord takes this one's place.

If you replace a fjord of your own, by a link or from Tunes, it stays under Tunes in every tab that was showing it, as that tab last showed it, until you leave that tab. A ready-made piece isn't listed, no fjord is listed twice, and neither building nor Undo lists anything.

## The ledger

The ledger keeps each sitting together, in the order that they began. So once another tab has begun a later sitting, this tab's new phrases go in below that one, and may not be at the top or even on the first page.

While you point at the table, every row keeps its place, its number and its phrase, whichever tab is playing, unless the ledger is cleared. New rows are listed when the pointer leaves.

## When the trolls relent

A goat whose last twelve phrases have all been variations is *due*. As it's about to leave, the trolls on its theme's bridges drop their tolls at once to the starting tolls. It then chooses as it always does, and so takes its theme. The signs show the drop, and the ledger has the lower price.

- The theme is the goat's at that moment, with the bridges, home and pasture as they then are. The trolls relent even if it would have been cheapest anyway.
- Tolls first rise and fall as usual. Then the trolls relent for every goat that's due and about to leave, and then the goats leave, all at the same prices. A goat that's still on such a bridge keeps its phrase, and raises the toll when it gets across.
- Each voice has its own count, muted or not, and a phrase counts even if it's cut short. The count starts over at its theme, and whenever the tolls start over. Pausing, replaying, building, moving a slider, or sending the goat away and adding it again leaves it alone.
- The trolls don't relent for a goat that can't leave. It stays due until it can.

## The song

**Picking.** Press the scissors on two rows of the ledger, in either order and on any pages, or on one row twice, and their *passage* joins the end of the song. Cancel, or Escape, drops a first pick. The rows have to be from one *sitting*, a run from one start of the tolls to the next, and the ledger marks where each begins.

- A passage starts as the earlier row begins. It ends on the earliest first or third beat of a bar that's at least a beat after both rows' phrases, as listed, are over.
- It holds what replaying all the goats would play in that time, at the same tempos, from the ledger as it then stands, whatever the filter. A note that's held over its start is taken up there, and one that's held over its end is cut there.
- A passage never changes by itself, so one that's picked too soon lacks the goats that have yet to leave. It's added all the same, with a warning that you can play on and pick it again. You're warned just if its rows are from this tab's present sitting, and playing on with nothing changed would send a goat out, muted or not, before the passage ends.

**Arranging.** Move a passage earlier or later, have it play 1 to 8 times, leave goats out and bring them back, or remove it. With every goat left out, it's a rest. Passages and repeats follow one another with no gap. Undo belongs to the fjord alone, so removing asks first. A change that would take the song past five minutes is refused whole.

**Tempo.** The song's tempo is either *As played*, where each passage has the tempos at which it was picked, or a whole number from 50 to 200 beats a minute. Type a number in the song's panel, and press Enter or leave the field. To go back, press As played or empty the field. A new song, or one that was saved before songs had a tempo, is As played.

- With a number, every passage, repeat and rest goes at that tempo, and so does any passage that's added later. The length that's shown, the playing and both files follow it.
- It changes only how fast the song goes. Every note keeps its goat, pitch, beat and number of beats, and whatever was tried in between, As played has exactly the tempos at which the passages were picked.
- It's kept with the song, even an empty one, and changing it stops the song. It has nothing to do with the fjord's Tempo slider, the goats or the ledger's replays.
- The five minutes are counted at the song's tempo, so a faster song has room for more. A tempo at which the song would be longer is refused, and that goes for As played too, until you've shortened the song.

**Playing.** The song plays from its start or from any passage, as a replay does: the goats pause, muting is ignored, and the tolls, the counts of variations and the ledger are left alone. It stops at its end, when it's changed, or as a replay would.

**Saving.** Save it as MIDI, or as a WAV file of 44,100 Hz, 16 bits and two channels, with the page's instruments and echo, and three more seconds to ring out. The music plays on while the WAV is made. A file has the song as it was when you asked.

- Once the page has loaded, neither file needs the network. Offline, the page may have to do more of a WAV's work on its own thread, so on a slow device the music can stumble meanwhile.
- A message that a WAV couldn't be made stays until you dismiss it or ask for another.

**Keeping.** The browser keeps the song as safely as the fjord, and Share's links don't carry it. Only your changes to the song alter it. Clearing the ledger, rewinding, and changing or replacing the fjord never do.

## The rules

### Proved

These are proved for every fjord and song, however they're changed. The proofs cover the rules, and not the page that follows them. So what your clicks ask for, and what's then shown, heard, stored or put in a file, is only tested. The two rules about saying yes are the exception, and are proved of the whole page.

No proof covers a panic, such as a sum too large for 64 bits would cause. The search for a route is proved to end.

**Routes**

- A goat leaves by a route that no other beats, at the prices posted as it leaves.
- Of equally cheap routes, it takes the one whose islands come first in a fixed order, so there's only ever one best. That this is the alphabet's order is tested.
- It keeps to that route, however the prices change, until it has grazed for a beat. Its walk ends sooner just if it's sent away, or a bridge that it has yet to get across is removed.
- A goat with no route stays at home. One that's at home, with a way to a pasture elsewhere, leaves on the next first or third beat of a bar.

**Building**

- Every bridge joins two islands, and every goat's home and pasture are on the map.
- Raising an island, or setting or removing a bridge, loses nothing else. Sinking an island loses only that and its own bridges. Other edits are only tested.
- The search for open water finds room for an island whenever there is some.

**Tolls**

- Every toll is a whole number of coins, and is never below its bridge's starting toll.
- A toll grows by the trolls' greed for each goat that gets across its bridge, and its troll adds nothing otherwise.
- Each time that a bridge has been empty for as long as the trolls' patience, its troll takes off a quarter of what it has added, rounded up. So a neglected bridge gets all the way back to its starting toll.
- A toll falls by itself only through that neglect, or because its troll relents. Relenting overrides a rise or a fall at the same moment.
- When a bridge is removed, what its troll had added is forgotten.

**The theme's return**

- Between one start of the tolls and the next, no goat plays thirteen variations in a row.
- A goat's count of variations starts at nothing, grows by one with each that it sets out on, and starts over with each theme. Nothing else in the music, and no change to the fjord, touches it. That the page keeps it through a pause or a replay, and starts it over at a rewind, is only tested.
- A goat's dotted trail is its theme if it's due, and otherwise the best route by the signs.
- A troll relents just when a goat that's due sets out on a route over its bridge, and its toll is then the starting toll.

**Phrases**

- Each crossing of a phrase has its bridge's note, duration and posted toll, and begins where and when the last one ended. A plodding goat takes twice as long. Which pitch a note has in each scale and voice is only tested.
- A phrase is called Theme just if its route is the best at the starting tolls, as its goat leaves. Which number a variation gets is only tested.
- Every new phrase is offered to the ledger once, and nothing else is. Writing it there is only tested.
- A replay's tempo is that of the last of its phrases to have begun.
- A replay or a MIDI file cuts a goat's phrase short where its next begins, so no goat has two at once. That no more is cut than has to be, and that the notes left are unchanged, is only tested.

**The ledger**

- A new sitting is numbered after the latest that its tab knows of. Two sittings never share a number, unless they began at the same time of day, to the millisecond. Finding the latest is only tested.
- The ledger is cleared only after you say yes.

**The song**

- At its tempo, the song is never longer than five minutes. A new passage, more repeats or another tempo, even As played, is refused as too long just if it would pass that. A change that's refused changes nothing.
- The song has exactly its passages' notes, in order, with their repeats, with no gap and without the goats left out. Whatever its tempo, each note has the same goat, pitch, beat and number of beats.
- No goat has two notes at once in the song, if it has none in a passage. Each passage is checked for that as you pick it.
- The song goes at its tempo throughout, or As played at exactly its passages' tempos. Setting a tempo changes no passage, and no other change to the song touches its tempo.
- Adding, moving, repeating or removing a passage, or leaving a goat out of it, does just that, and changes no other passage.
- A passage has as many beats as there are from the start of its earlier row to the earliest first or third beat that's at least a beat after both rows. That it takes the right notes and tempos from the ledger is only tested.
- A passage is removed only after you say yes.

### Checked as the page runs

- A fjord from a save or a link is refused if it breaks a rule above, and so is a saved song.
- As a passage is cut from the ledger, it's checked that no goat has two notes at once in it. The proof for the whole song rests on that check.
- A route is set to music only over bridges that are there, and a phrase is cut only after its start. Anything else is a bug, and panics.

### Only tested

- A whole performance agrees with a plain model that has its own routes, tolls, relenting and notes, while the fjord is changed at random.
- Each goat is heard in tune and in time, Pause cuts its note short, so does stopping or muting that goat, a goat with no route is silent, and four goats don't clip. A script records the built page playing a short tune, and measures that. Nothing checks the instruments' tone.
- The ledger keeps every phrase until you clear it. It keeps them in order through a rewind, a reload, a second tab and a clock that goes back.
- No row changes under the pointer while three tabs play and rewind at random. In Chromium, none moves as the pointer crosses a tooltip, or as the song grows above it.
- A replay has the notes and tempos of its phrases, and leaves the tolls alone. A MIDI file has the same notes.
- A passage has the notes and tempos that a replay of all the goats would play, for ledgers that are made at random.
- A passage from this tab's present sitting comes with a warning just if playing on and picking it again gives other notes, for rows that are picked at random moments.
- The page, the MIDI file and the WAV have the song's notes at the same times, As played or with a tempo. A script listens to a WAV from the built page, and checks its format and length, that it's unclipped, and that making it is silent.
- Both files are the same offline, and an error shows just while the latest try at a WAV has failed.
- The length that's shown follows the song's tempo, a change of tempo stops the song, and neither that tempo nor the fjord's moves the other. A song that was saved before it could have a tempo opens As played, with the same MIDI file.
- Nothing but the player's changes alters the song. It outlasts a browser that's killed, a tab that missed another's change keeps it, and the player is told if it can't be read.
- The densest song, of 8,000 notes in 500 passages, is saved as a WAV in about a minute while it plays on without a hitch, online or offline. That script is site/slow/densest_song.py, which `stet test` doesn't run.
- The fjord outlasts a browser that's killed, and a tab that missed another's save doesn't write over it. The player is told if a saved fjord can't be read.
- A link opens after a crash as it does after a normal close. One script kills the browser, and another takes its storage back to each earlier save.
- A tab lists just the fjords of your own that were replaced while it showed them, whatever another tab builds, opens, undoes or redoes at random, and however late it hears of that.
- In each of the four ready-made pieces, as it comes, the melody's theme wanders off and keeps returning.
- In the built page, with all 190 bridges, the trolls relent for four goats at once.
- All that the page draws, and its gestures, undo, saving, links and MIDI files.

### Where the brief is silent

- A goat's theme is its route at the starting tolls.
- In a pause, a dotted trail shows the way that's cheapest by the signs as they stand. It doesn't foresee the tolls rising, falling or being dropped before the goat leaves, except that a due goat's trail shows its theme.
- Tolls rise when a goat reaches the far end, and have no ceiling. Bridges go both ways, with at most one between two islands. There's room for 20 islands and four goats.
- A phrase is fixed, and written in the ledger, as its goat leaves. So a retuned bridge or a new pasture is heard from the next phrase.
- If a bridge ahead is removed, the goat starts over from home.
- The ledger keeps the whole phrase that a goat set out to play, even if it was muted or sent away, lost a bridge, or was cut short by a rewind.
- The ledger keeps the tempo at which each phrase began. So in a replay, a change of tempo is heard from the next phrase of any goat.
- A note that has begun keeps its length through a change of tempo, and isn't taken up again after a pause. A replay of all the goats begins with the rest of any note that was being held.
- In the song, a note that's held through a change of tempo follows it, unlike in a replay. Otherwise it could run into its goat's next note, and the MIDI file would differ.
- While the song plays, the goats stand where they paused, and the score has no titles. Clearing the ledger stops it, as it does a replay.
- With the ledger filtered, a sitting is marked at the first of its rows that shows.
- If a passage is refused, the first pick stays for another try.
- A song that's halfway between two seconds shows the later.
- A WAV that would clip is turned down as a whole. One is made at a time.
- A muted goat still raises tolls, and is heard in a replay. A goat whose home is its pasture plays nothing.

## The code

In site/src, rules/ has plain functions and their claims, state/ has the vars and what changes them, sound/ has the synthesizer and makes WAV files with it, and views/ draws the page. Tests are beside what they test, and site/test has the scripts that open the built page in Chromium.

The page uses Stet's look, icons, data table, sortable list, undo, dialogs, toasts, menus, tooltips and shortcuts. It leaves out extra/zoomable, which pans by the drags and arrow keys that the map needs for building. It also leaves out tabs and extra/panes, since the map has a fixed shape and the panels are best seen together.
