import random
import test_tabs { BoundingBox, BrowserTab, css, open_tab, role, wait }
import ../helpers {
  Listener, download, heard, open_tune, pick_rows, play_until, read_midi, saved_sheets, tolls_shown,
}
import ../sound/speaker { Speaker }

with test_tabs, Speaker = Listener {}

const rows = css(".ledger tbody tr")
const numbers = css(".ledger tbody tr > :first-child")
const openings = css(".ledger tbody tr:has(.opening) > :first-child")
const three_phrases = "G4 C5 G4 C5 A4"

// In "Two ways round", a phrase begins every 2.5 seconds.
fn play_for(time: Duration) -> BrowserTab {
  tab = open_tune(:two_ways_round)
  tab.click("Play")
  wait(time)
  tab.click("Pause")
  tab
}

test "the ledger lists each phrase at the price that was posted when its goat left" {
  tab = play_for(10s - 100ms)

  // The theme costs 5 + 5 as the third phrase begins, and has eased to 4 + 4 by the fourth.
  expect tab.texts(rows) == [
    "4 Pip Theme G4 C5 Alder → Birch → Dell 8",
    "3 Pip Variation 1 A4 E4 Alder → Cairn → Dell 9",
    "2 Pip Theme G4 C5 Alder → Birch → Dell 6",
    "1 Pip Theme Sitting begins G4 C5 Alder → Birch → Dell 2",
  ]
}

test "a rewind or a reload loses no phrase, and the oldest is on the last page" {
  tab = play_for(24s)
  for _ in 0..2 {
    tab.click("Rewind")
    tab.click("Play")
    tab.click("Pause")
  }

  tab.reload()
  tab.click("Play")
  expect tab.texts(css(".tally")) == ["13 phrases"]
  tab.click("Page 2")
  expect tab.texts(numbers) == ["3", "2", "1"]
}

test "a replay leaves the tolls alone, and Play carries on from where it was" {
  tab = play_for(1s)
  tab.click("Replay phrase 1")
  wait(10s)
  expect heard(:melody) == "G4 C5 G4 C5" and tolls_shown(tab) == "3 1 5 4"
  expect tab.texts(numbers) == ["1"]
  tab.click("Play")
  wait(1s)
  expect heard(:melody) == "G4 C5 G4 C5" and tolls_shown(tab) == "3 3 5 4"
}

test "a phrase replays with its own notes and tempo, after its bridges have gone" {
  tab = play_for(1s)
  tab.click("Tunes")
  tab.click("The mountain king")
  tab.click("Mute Pip")
  tab.click("Replay phrase 1")
  wait(1s)
  expect heard(:melody) == "G4 C5 G4 C5" and tab.count(css(".goat")) == 0
  expect Speaker.play.calls[3].args.length == 1250ms
}

test "replaying from a phrase plays the rest of its sitting, with every goat" {
  tab = open_tune(:two_ways_round)
  tab.click("Add bass")
  tab.click("Play")
  wait(6s)
  expect (heard(:melody), heard(:bass)) == (three_phrases, "C3 G2 E2")
  tab.click("Rewind")

  // The bass is halfway through its first walk as the melody's second begins.
  tab.click("Replay all goats from phrase 3")
  wait(20s)
  expect heard(:melody) == "{three_phrases} G4 G4 C5 A4 E4"
  expect heard(:bass) == "C3 G2 E2 C3 G2 E2 A2"
}

test "each phrase of a sitting replays at its own tempo" {
  tab = play_for(2s)
  tab.type("Tempo", "60")
  tab.click("Play")
  wait(3s)
  tab.click("Pause")
  tab.type("Tempo", "200")
  tab.click("Replay all goats from phrase 1")
  wait(20s)
  expect Speaker.play.calls.map(call => call.args.length.ms())
    == [625, 1250, 1000, 2000, 625, 1250, 1000, 2000]
}

test "a replay can be stopped, or give way to another" {
  tab = play_for(8s)
  before = heard(:melody)
  tab.click("Replay phrase 1")
  wait(100ms)
  tab.click("Replay phrase 3")
  wait(100ms)
  expect tab.texts(css(".replaying")) == ["3"]
  tab.click("Stop replay")
  wait(5s)
  expect heard(:melody) == "{before} G4 A4"
}

test "the filter keeps one goat's phrases, under their own numbers" {
  tab = open_tune(:two_ways_round)
  tab.click("Add bass")
  tab.click("Play")
  wait(6s)
  tab.click("Filter by Goat")
  tab.click(role(:checkbox, "Gruff"))
  expect tab.texts(numbers) == ["5", "2"]
}

test "rows hold still under the pointer" {
  tab = open_tune(:two_ways_round)
  tab.click("Play")
  tab.hover("Replay phrase 1")
  wait(3s)
  expect tab.texts(numbers) == ["1"]
  tab.hover("Pause")
  expect tab.texts(numbers) == ["2", "1"]
}

test "rows hold still under the pointer, though new ones go in below another tab's" {
  set_time_limit(120s)
  tab = open_tab("/")
  play_until(tab, 2)
  other = open_tab("/")
  play_until(other, 15)
  other.close()

  tab.click("Play")
  tab.hover("Pick phrase 15 for the song")
  held = tab.texts(rows)
  expect held.size == 10 and held[0].starts_with("15 Gruff Variation 2 C2 C3 A2 E3 ")
  wait(7s)
  expect tab.texts(rows) == held
  pick_rows(tab, [15])
  expect tab.is_visible("Picked row 15. Pick another, or the same again.")
  pick_rows(tab, [15])
  expect saved_sheets(tab).map(it => it.part(:bass).map(note => Int(note.pitch)))
    == [[36, 48, 45, 52]]

  tab.click("Pause")
  tab.type("Rows per page", "50")
  expect tab.count(rows) == 18 and tab.texts(openings) == ["6", "1"]
}

test "no row changes under the pointer, whichever tabs play or rewind, and none is lost" {
  set_time_limit(120s)
  var dice = random.new(u64(each(0..8)))
  tabs = [play_for(3s), open_tab("/"), open_tab("/")]
  for player in tabs[1..] { play_until(player, player.count(rows) + 1) }
  tab = tabs[dice.below(3)]
  for player in tabs {
    if dice.below(3) > 0 { player.click("Play") }
  }

  pick_rows(tab, [1 + dice.below(4)])

  // The row that's picked is named by its number too.
  shown = css(".ledger tbody tr, .picking")
  held = tab.texts(shown)
  for _ in 0..4 {
    if dice.below(2) == 0 { tabs[dice.below(3)].press("r") }
    wait(2s)
    expect tab.texts(shown) == held
  }

  tab.type("Rows per page", "50")
  tab.hover("Share")
  expect tab.texts(css(".tally")) == ["{tab.count(rows)} phrases"]
}

test "another tab may clear the ledger under the pointer, and leaves no empty row" {
  tab = play_for(3s)
  other = open_tab("/")
  tab.hover("Replay phrase 1")
  for button in ["Play", "Clear", "Clear it"] { other.click(button) }
  wait(3s)
  expect tab.texts(rows) == ["1 Pip Theme Sitting begins G4 C5 Alder → Birch → Dell 6"]
}

test "rows keep their places on the screen, though a tooltip covers one or the song grows" {
  set_time_limit(120s)
  tab = open_tune(:two_ways_round)
  tab.resize(each(1280, 1000), 1000)
  play_until(tab, 4)
  tab.click("Play")
  tab.scroll_by(css("h1"), 0.0, 2000.0)
  tab.hover("Pick phrase 3 for the song")
  held = (tab.texts(rows), tab.bounding_boxes(rows))
  wait(3s)

  (tip, table) = (tab.bounding_box(role(:tooltip)), tab.bounding_box(css(".data-table")))
  tab.point_at(
    css(".data-table"),
    tip.x + tip.width / 2.0 - table.x,
    tip.y + tip.height / 2.0 - table.y,
  )
  wait(3s)
  expect (tab.texts(rows), tab.bounding_boxes(rows)) == held

  pick_rows(tab, [3, 3])
  wait(3s)
  expect tab.texts(rows) == held.0

  // The browser scrolls by whole pixels.
  for i, box in tab.bounding_boxes(rows) {
    expect (box.y - held.1[i].y).abs() < 1.0 and BoundingBox { ..box, y: held.1[i].y } == held.1[i]
  }
}

test "the ledger is cleared only after a yes" {
  tab = play_for(3s)
  tab.click("Clear")
  tab.click("Cancel")
  expect tab.count(rows) == 2
  tab.click("Clear")
  tab.click("Clear it")
  tab.reload()
  expect tab.texts(css(".tally")) == ["0 phrases"]
}

test "a MIDI file has the chosen phrase and those after it" {
  tab = play_for(6s)
  file = download(tab, "Save as MIDI from phrase 2")
  expect file.name == "troll-bridge-melody.mid"
  expect read_midi(file.body).pitches(:melody) == [67, 72, 69, 64]
}

test "each note in the ledger is as wide as it's long" {
  tab = play_for(1s)
  for (note, steps) in [("G4", 2), ("C5", 4)] {
    expect tab.attribute(css(".notes span", text: note), "style")?.contains("--steps: {steps}")
      == true
  }
}

test "a MIDI file leaves out what another goat had sung before the chosen phrase" {
  tab = open_tune(:two_ways_round)
  tab.click("Add bass")
  tab.click("Play")
  wait(6s)

  // The bass has sung its C3 by then, and has G2, E2 and A2 to come.
  expect read_midi(download(tab, "Save as MIDI from phrase 3").body).pitches(:bass) == [43, 40, 45]
}

test "the ledger shows where each sitting begins, on any page and through the filter" {
  tab = play_for(24s)
  for button in ["Add bass", "Rewind", "Play"] { tab.click(button) }
  wait(6s)
  tab.reload()
  for button in ["Play", "Pause"] { tab.click(button) }
  expect tab.texts(openings) == ["16", "11"]
  tab.click("Page 2")
  expect tab.texts(openings) == ["1"]

  tab.click("Filter by Goat")
  tab.click(role(:checkbox, "Gruff"))
  expect tab.texts(numbers) == ["17", "15", "12"] and tab.texts(openings) == ["17", "12"]
}
