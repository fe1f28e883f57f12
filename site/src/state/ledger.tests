import json
import test_tabs { BrowserTab, css, open_tab, wait }
import ../helpers {
  Listener, download, entry_of, heard, notes_after, open_tune, play_from_start, read_midi, sign_of,
  sounds_after,
}
import ../rules/tunes { Tune }
import ../sound/speaker { Speaker }

with test_tabs, Speaker = Listener {}

// The newest phrase is first. In "Two ways round", one begins every 2.5 seconds, and a sitting's
// first three cost 2, 6 and 9.
fn fares(tab: BrowserTab) -> Text { tab.texts(css(".ledger tbody tr > :nth-child(5)")).join(" ") }

// Saves a phrase as the page would have while its clock was fast.
fn save_from_the_future(tab: BrowserTab, ahead: Duration, fare: Int) {
  entry = entry_of(:melody, [0], toll: fare, sitting: (Clock.now() + ahead).ms())
  tab.store_file("ledger/{entry.key()}", json.encode(entry).bytes)
}

test "new phrases come last and replace none, though the clock has gone back" {
  tab = open_tune(:two_ways_round)
  save_from_the_future(tab, 1h, 77)
  save_from_the_future(tab, 24h * 365, 88)
  tab.reload()
  tab.click("Play")
  wait(3s)
  tab.click("Rewind")
  wait(6s)
  expect fares(tab) == "9 6 2 6 2 88 77"
  tab.reload()
  expect fares(tab) == "9 6 2 6 2 88 77"
}

test "two tabs that play at once each keep their own sitting" {
  first = open_tune(:two_ways_round)
  second = open_tab("/")
  first.click("Play")
  second.click("Play")
  wait(3s)
  second.click("Pause")
  wait(3s)
  expect [fares(first), fares(second)] == ["6 2 9 6 2", "6 2 9 6 2"]
}

test "a tab doesn't write over a sitting that it hadn't heard of" {
  first = open_tune(:two_ways_round)
  second = open_tab("/")
  first.set_storage_full(true)
  first.click("Play")
  wait(100ms)
  second.click("Play")
  first.set_storage_full(false)
  wait(3s)
  first.reload()
  expect fares(first) == "6 2 6 2"
}

test "a phrase that was cut short long before isn't in a later replay or MIDI file" {
  tab = open_tune(:two_ways_round)
  tab.click("Pip at half speed")
  for bridge in ["Alder–Birch", "Birch–Dell"] {
    tab.click(sign_of(bridge))
    tab.click("4 beats")
  }

  // The first phrase was to last until step 32. The next three begin at steps 4, 12 and 20.
  tab.click("Play")
  tab.click("Remove bridge")
  tab.click("Pip at half speed")
  wait(7s)
  tab.click("Pause")
  before = heard(:melody)
  tab.click("Replay all goats from phrase 3")
  wait(10s)
  expect heard(:melody) == "{before} A4 E4 A4 E4"

  saved = read_midi(download(tab, "Save as MIDI from phrase 3").body)
  expect saved.pitches(:melody) == [69, 64, 69, 64]
}

test "after a reload, a sitting of four goats replays note for note" {
  tab = open_tune(:round_in_the_mist)
  tempo = Tune.round_in_the_mist.fjord().settings.tempo
  performed = sounds_after(tab, "Play", 80, tempo)
  expect performed.size > 80
  tab.reload()
  tab.type("Rows per page", "50")
  expect sounds_after(tab, "Replay all goats from phrase 1", 80, tempo) == performed
}

test "a muted goat's phrase is written down" {
  tab = open_tune(:two_ways_round)
  tab.click("Mute Pip")
  tab.click("Play")
  tab.click("Replay phrase 1")
  wait(3s)
  expect heard(:melody) == "G4 C5"
}

test "the ledger carries on from the next phrase after it's cleared" {
  tab = open_tune(:two_ways_round)
  for button in ["Play", "Pause", "Clear", "Clear it", "Play"] { tab.click(button) }
  wait(5s)
  expect fares(tab) == "9 6"
}

test "the ledger goes on when the browser can't save" {
  tab = open_tune(:two_ways_round)
  tab.set_storage_full(true)
  tab.click("Play")
  wait(3s)
  tab.click("Rewind")
  expect fares(tab) == "2 6 2"
}

test "a tab keeps clear of a sitting that it hadn't heard of, though the clock has gone back" {
  first = open_tune(:two_ways_round)
  save_from_the_future(first, 1h, 77)
  second = open_tab("/")
  first.set_storage_full(true)
  first.click("Play")
  wait(100ms)
  second.click("Play")
  first.set_storage_full(false)
  wait(3s)
  first.reload()
  expect fares(first) == "6 2 6 2 77"
}

test "from any phrase, a replay and a MIDI file both have just what was heard from then on" {
  set_time_limit(120s)
  steps = 36
  tab = open_tune(:round_in_the_mist)
  tab.type("Tempo", "120")
  performed = notes_after(tab, "Play", steps)
  tab.click("Pause")
  tab.type("Rows per page", "50")

  phrases = play_from_start(Tune.round_in_the_mist.fjord(), steps)
  for i, phrase in phrases {
    (number, from) = (i + 1, phrase.start())
    expected = performed
      .map(
        ((start, voice, pitch, length)) => (
          max(start - from, 0),
          voice,
          pitch,
          min(length, start + length - from),
        )
      )
      .filter(note => note.3 > 0)
      .sorted()
    file = download(tab, "Save as MIDI from phrase {number}")
    saved = read_midi(file.body).notes.filter(note => note.0 < steps - from)
    replayed = notes_after(tab, "Replay all goats from phrase {number}", steps - from)
    expect replayed == expected
    expect saved == expected
  }

  expect tab.texts(css(".tally")) == ["{phrases.size} phrases"]
}
