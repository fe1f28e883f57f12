import codec
import test_tabs { BrowserTab, becomes_true, css, open_tab, wait }
import ../helpers {
  Listener, Midi, Sung, arrange_morning_song, arrange_two_tunes, download, enter_tempo, fill_ledger,
  heard, notes_after, open_tune, pick_rows, play_until, read_midi, set_times, song_shown,
  tempo_shown, tolls_shown,
}
import ../rules/music { Voice }
import ../sound/speaker { Speaker }

with test_tabs, Speaker = Listener {}

const sounding = css(".passage[aria-current=true] .beats")

fn notes_sent() -> Int { Speaker.play.calls.size }

fn saved_midi(tab: BrowserTab) -> List<u8> { download(tab, "Save MIDI").body }

fn goats_drawn(tab: BrowserTab) -> List<Text?> {
  ["melody", "bass"].map(voice => tab.attribute(css(".goat.voice-{voice}"), "transform"))
}

test "an empty song can't be played or saved, and its panel says how to begin" {
  tab = open_tab("/")
  expect ["Play song", "Save MIDI", "Save WAV"].all(button => tab.is_disabled(button))
  expect tab.has_text(css(".song"), "pick two rows of the ledger")
}

test "the song plays to its end, with its sounding passage marked, though a goat is muted" {
  tab = arrange_morning_song()
  (before, bass_before) = (notes_sent(), heard(:bass))
  for button in ["Mute Gruff", "Play song"] { tab.click(button) }
  wait(3800ms)
  expect heard(:bass) == bass_before and tab.texts(sounding) == ["8 beats"]
  wait(20ms)
  expect heard(:bass) == "{bass_before} C2" and tab.texts(sounding) == ["16 beats"]

  // The song lasts 19.05 seconds.
  wait(15200ms)
  expect tab.is_visible("Stop song") and tab.texts(sounding) == ["16 beats"]
  wait(50ms)
  expect tab.is_visible("Play song") and tab.count(sounding) == 0 and notes_sent() == before + 42
}

test "the song plays from any passage, and leaves the goats, the signs and the ledger alone" {
  tab = arrange_morning_song()
  (before, goats, tolls) = (notes_sent(), goats_drawn(tab), tolls_shown(tab))
  tab.click("Play from passage 2")
  wait(5s)
  expect goats_drawn(tab) == goats
  wait(11s)
  expect notes_sent() == before + 36 and tolls_shown(tab) == tolls
  expect tab.texts(css(".tally")) == ["6 phrases"]

  // Pip had sung the first note of row 6.
  so_far = heard(:melody)
  tab.click("Play")
  wait(2s)
  expect heard(:melody) == "{so_far} A4 C5 E5 D5 C5"
}

test "the score shows the song's notes" {
  tab = arrange_morning_song()
  tab.click("Play song")
  wait(500ms)

  // Pip's A4 is sounding, with four notes of this passage to come, and then the next's first bar.
  note = css(".score .sounding")
  expect ["x", "y", "width"].map(name => tab.attribute(note, name) else "") == ["20", "59", "9"]
  expect tab.count(css(".score .voice-melody")) == 12 and tab.count(css(".score .voice-bass")) == 3
}

test "the song stops when it's changed, or as a replay would" {
  set_time_limit(60s)
  tab = arrange_morning_song()
  tab.click("Play song")
  hushes = Speaker.hush.calls.size
  way = each(
    "Stop song",
    "Pip in passage 2",
    "Move passage 1 later",
    "Remove passage 2,Remove it",
    "another tab",
    "Rewind",
    "Clear,Clear it",
    "Tunes,Open water",
    "Play",
    "Replay phrase 1",
  )
  if way == "another tab" {
    set_times(open_tab("/"), 2, 1)
  } else {
    for button in way.split(',') { tab.click(button) }
  }

  expect tab.is_visible("Play song") and tab.count(sounding) == 0
  expect Speaker.hush.calls[hushes..].any(call => call.args.voices.size == 4)
}

test "the song plays on through a change to the fjord, a first pick or a move that goes nowhere" {
  tab = arrange_morning_song()
  before = notes_sent()
  tab.click("Play from passage 2")
  hushes = Speaker.hush.calls.size
  tab.type("Tempo", "50")
  for button in ["Send Pip away", "Mute Gruff", "Pick phrase 1 for the song"] { tab.click(button) }
  tab.press_in("Move passage 1 earlier", "enter")
  wait(15300ms)
  expect notes_sent() == before + 36
  expect Speaker.hush.calls[hushes..].all(call => call.args.voices.is_empty())
}

test "a note that's held through a change of tempo follows it, whoever is left out" {
  tab = open_tune(:two_ways_round)
  tab.click("Add bass")
  tab.type("Home of Gruff", "Alder")
  tab.type("Pasture of Gruff", "Dell")
  tab.type("Tempo", "60")
  fill_ledger(tab, 3s)
  tab.type("Tempo", "120")
  fill_ledger(tab, 3s)
  pick_rows(tab, [2, 2])
  tab.click("Pip in passage 1")
  before = notes_sent()
  tab.click("Play song")
  wait(10s)

  // Pip's second phrase brought the new tempo, halfway through Gruff's second note.
  expect Speaker.play.calls[before..].map(call => call.args.length.ms()) == [2000, 2000 + 1000]
}

test "passages of two tunes keep their own tempos, on the page and in the MIDI file" {
  tab = arrange_two_tunes()
  expect song_shown(tab) == "0:22, 8 beats, 16 beats, 4 beats"
  file = download(tab, "Save MIDI")
  midi = read_midi(file.body)
  expect file.name == "troll-bridge-song.mid" and midi.notes.size == 44
  expect midi.notes[42..] == [(2 * 40, 0, 69, 4), (2 * 42, 0, 64, 2)]
  expect midi.tempos == [(0, 476_190), (2 * 40, 625_000)]

  // The new tempo comes just before that A4, and not just after it.
  expect codec.hex(file.body).contains("ff5103098968009045")

  tab.click("Play from passage 3")
  wait(3s)
  calls = Speaker.play.calls
  expect calls[calls.size - 2..].map(it => it.args.length) == [1250ms, 625ms]
}

test "the song plays as before, and saves the same bytes, after its ledger and fjord have gone" {
  set_time_limit(60s)
  tab = arrange_two_tunes()
  first_file = saved_midi(tab)
  played = notes_after(tab, "Play song", 88)
  pick_rows(tab, [1, 9])
  for button in ["Clear", "Clear it"] { tab.click(button) }
  tab.type("Scale", "Saga (D Dorian)")
  tab.type("Tempo", "60")
  for button in ["Tunes", "Open water", "Replace it"] { tab.click(button) }
  tab.reload()
  tab.click("Save MIDI")
  expect tab.downloads().map(file => file.body) == [first_file, first_file]
  expect played.size == 44 and notes_after(tab, "Play song", 88) == played
}

test "the page and the MIDI file have the same notes of four goats" {
  tab = open_tune(:round_in_the_mist)
  tab.type("Tempo", "120")
  fill_ledger(tab, 6s)
  pick_rows(tab, [2, 3, 3, 3, 6, 6])
  set_times(tab, 2, 2)
  for button in ["Clover in passage 2", "Move passage 3 earlier"] { tab.click(button) }
  saved = read_midi(saved_midi(tab)).notes
  expect saved.size > 40 and notes_after(tab, "Play song", 70) == saved
}

test "the ledger's MIDI file and the song's have the same notes, but not the same tempos or end" {
  tab = open_tune(:two_ways_round)
  play_until(tab, 2)
  from_ledger = download(tab, "Save as MIDI from phrase 1").body
  pick_rows(tab, [1, 2])
  from_song = saved_midi(tab)
  expect (from_ledger.size, from_song.size) == (86, 79)

  // These are G4, C5, G4 and C5, at beats 0, 1, 4 and 5, and 96 beats a minute.
  notes: List<Sung> = [(0, 0, 67, 2), (2, 0, 72, 4), (8, 0, 67, 2), (10, 0, 72, 4)]
  expect read_midi(from_ledger)
    == Midi { notes, tempos: [(0, 625_000), (8, 625_000)], end_step: 14 }
  expect read_midi(from_song) == Midi { notes, tempos: [(0, 625_000)], end_step: 16 }
}

// site/test/song.py listens to a file.
test "a WAV has the song as it was asked for, and the page shows that it's working" {
  set_time_limit(120s)
  tab = open_tune(:two_ways_round)
  fill_ledger(tab, 1s)
  pick_rows(tab, [1, 1])
  tab.click("Save WAV")
  tab.press_in("Making WAV…", "enter")
  set_times(tab, 1, 2)
  expect tab.is_visible("Making WAV…") and song_shown(tab) == "0:05, 4 beats"
  expect becomes_true(60s, () => not tab.is_visible("Making WAV…"))

  // That's 2.5 seconds, and three more to ring out.
  expect tab.downloads().map(file => (file.name, file.body.size))
    == [("troll-bridge-song.wav", 44 + 4 * 242_550)]
}

// Waits from a hundredth of a second before a note is due until as long after, and names it.
fn note_around(due: Duration, began: MonotonicTime, voice: Voice) -> Text {
  wait(began + due - 10ms - Clock.monotonic())
  before = heard(voice)
  wait(20ms)
  heard(voice)[before.size..].trim()
}

test "with a tempo, the page and the MIDI file have the same notes at that tempo throughout" {
  set_time_limit(60s)
  tab = arrange_two_tunes()
  as_played = read_midi(saved_midi(tab)).notes
  enter_tempo(tab, 88)
  expect tempo_shown(tab) == "88, 0:30"
  midi = read_midi(saved_midi(tab))
  expect as_played.size == 44 and midi.notes == as_played and midi.tempos == [(0, 681_818)]

  bass_before = heard(:bass)
  tab.click("Play song")
  began = Clock.monotonic()
  expect note_around(5450ms, began, :bass) == "C2" and heard(:bass) == "{bass_before} C2"
  expect note_around(27_270ms, began, :melody) == "A4"
  expect note_around(28_640ms, began, :melody) == "E4"
  wait(1340ms)
  expect tab.is_visible("Stop song")
  wait(20ms)
  expect tab.is_visible("Play song")

  // At this tempo, a step takes the quarter of a second that `notes_after` counts in.
  enter_tempo(tab, 120)
  expect notes_after(tab, "Play song", 88) == as_played
}

test "the tempo outlasts a reload, and As played then has the MIDI file that it had at first" {
  set_time_limit(60s)
  tab = arrange_two_tunes()
  first_file = saved_midi(tab)
  enter_tempo(tab, 200)
  expect tempo_shown(tab) == "200, 0:13"
  enter_tempo(tab, 50)
  expect tempo_shown(tab) == "50, 0:53"
  tab.reload()
  expect tempo_shown(tab) == "50, 0:53"
  tab.click("As played")
  expect tempo_shown(tab) == "As played, 0:22" and saved_midi(tab) == first_file
}

test "a passage that's picked later goes at the song's tempo, and at its own As played" {
  set_time_limit(60s)
  tab = arrange_two_tunes()
  enter_tempo(tab, 88)
  for button in ["Tunes", "Round in the mist"] { tab.click(button) }
  fill_ledger(tab, 8s)
  pick_rows(tab, [11, 12])
  expect song_shown(tab) == "0:37, 8 beats, 16 beats, 4 beats, 10 beats"
  midi = read_midi(saved_midi(tab))
  expect midi.notes.size == 66 and midi.tempos == [(0, 681_818)]
  tab.click("As played")
  expect tempo_shown(tab) == "As played, 0:29"
  expect read_midi(saved_midi(tab)).tempos == [(0, 476_190), (2 * 40, 625_000), (2 * 44, 714_285)]
}

test "the song's tempo and the fjord's have nothing to do with each other" {
  set_time_limit(60s)
  tab = arrange_two_tunes()
  enter_tempo(tab, 88)
  expect tab.value("Tempo") == "96"
  for button in ["Replay phrase 9", "Play"] {
    before = notes_sent()
    tab.click(button)
    wait(3s)
    lengths = Speaker.play.calls[before..].map(call => call.args.length)
    expect lengths.size >= 2 and lengths.all(length => length == 625ms or length == 1250ms)
  }

  tab.type("Tempo", "200")
  expect tempo_shown(tab) == "88, 0:30"
  tab.click("Undo")
  expect tab.value("Tempo") == "96"
  for button in ["Clear", "Clear it", "Tunes", "Open water"] { tab.click(button) }
  expect tempo_shown(tab) == "88, 0:30"
}

test "a change of tempo stops the song, which then plays at it from any passage" {
  set_time_limit(60s)
  tab = arrange_two_tunes()
  tab.click("Play song")
  wait(1s)
  tab.click("As played")
  expect tab.is_visible("Stop song")
  enter_tempo(tab, 88)
  expect tab.is_visible("Play song") and tab.count(sounding) == 0

  before = heard(:melody)
  tab.click("Play from passage 3")
  expect note_around(1360ms, Clock.monotonic(), :melody) == "E4"
  expect heard(:melody) == "{before} A4 E4"
  tab.click("As played")
  expect tab.is_visible("Play song")
}

test "the tempo covers a passage whose own changed part way, a rest and an empty song" {
  tab = open_tune(:two_ways_round)
  fill_ledger(tab, 1s)
  tab.type("Tempo", "192")
  fill_ledger(tab, 2s)
  pick_rows(tab, [1, 2])
  expect song_shown(tab) == "0:04, 8 beats"
  expect read_midi(saved_midi(tab)).tempos == [(0, 625_000), (2 * 4, 312_500)]
  enter_tempo(tab, 60)
  expect tempo_shown(tab) == "60, 0:08" and read_midi(saved_midi(tab)).tempos == [(0, 1_000_000)]

  // These are quarters of a second.
  expect notes_after(tab, "Play song", 33).map(note => note.0) == [0, 4, 16, 20]
  tab.click("Pip in passage 1")
  expect tempo_shown(tab) == "60, 0:08"
  for button in ["Remove passage 1", "Remove it"] { tab.click(button) }
  expect tempo_shown(tab) == "60, 0:00"
  enter_tempo(tab, 61)
  tab.reload()
  expect tempo_shown(tab) == "61, 0:00"
}

test "a tempo that would take the song past five minutes is refused, and the song plays on" {
  set_time_limit(60s)
  too_long = "That would make the song longer than 5 minutes."
  tab = open_tune(:two_ways_round)
  fill_ledger(tab, 41s)
  pick_rows(tab, [1, 16])
  enter_tempo(tab, 128)
  set_times(tab, 1, 8)
  tab.click("Play song")
  expect tempo_shown(tab) == "128, 4:00" and not tab.is_visible(too_long)
  if each(true, false) { enter_tempo(tab, 102) } else { tab.click("As played") }
  expect tempo_shown(tab) == "128, 4:00" and tab.is_visible(too_long)
  expect tab.is_visible("Stop song")
  set_times(tab, 1, 7)
  tab.click("As played")
  expect tempo_shown(tab) == "As played, 4:40"
}

test "only a whole number from 50 to 200 is a tempo, and a blank is As played" {
  tab = open_tab("/")
  expect tempo_shown(tab) == "As played, 0:00"
  enter_tempo(tab, 88)
  for typed in ["49", "201", "500", "60.5", "-60"] {
    tab.type("Song tempo", typed)
    for key in ["enter", "tab"] { tab.press(key) }
    expect tempo_shown(tab) == "88, 0:00"
  }

  tab.type("Song tempo", "")
  tab.press("enter")
  expect tempo_shown(tab) == "As played, 0:00"
}

test "the tempo can be set by keys alone, which leave the fjord alone" {
  set_time_limit(60s)
  tab = open_tab("/")
  tab.click("Add an island")
  tab.focus("Song tempo")
  for key in ["8", "9", "backspace", "8", "enter", "up"] { tab.press(key) }
  expect tempo_shown(tab) == "89, 0:00" and tab.count(css(".island")) == 13
  for key in ["tab", "space"] { tab.press(key) }
  expect tempo_shown(tab) == "As played, 0:00" and tab.is_visible("Play")
}

test "on a phone or with a mouse, Play and Stop do as they say just after a tempo is typed" {
  set_time_limit(120s)
  tab = open_tune(:two_ways_round)
  tab.resize(360, 800)
  fill_ledger(tab, 1s)
  pick_rows(tab, [1, 1])
  is_touched = each(true, false)
  for (typed, button, next, shown) in [
    ("60", "Play song", "Stop song", "60, 0:04"),
    ("120", "Stop song", "Play song", "120, 0:02"),
  ] {
    tab.type("Song tempo", typed)
    if is_touched { tab.tap(button) } else { tab.click(button) }
    expect tab.is_visible(next) and tempo_shown(tab) == shown
  }

  tab.tap("As played")
  expect tempo_shown(tab) == "As played, 0:03" and not tab.overflows_horizontally(css(".song"))
}
