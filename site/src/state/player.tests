import codec
import json
import test_tabs { BrowserTab, css, open_tab, wait }
import ../helpers { Listener, fourteen_ways, heard, open_tune, pick_rows, sign_of, tolls_shown }

with test_tabs, Speaker = Listener {}

test "however a fjord takes another's place in mid-play, it's played from its beginning" {
  way = each("Tunes", "Undo", "Redo", "another tab")
  tab = open_tune(:two_ways_round)
  if way == "Redo" {
    tab.click("Undo")
  } else {
    for button in ["Tunes", "Morning crossing"] { tab.click(button) }
  }

  tab.click("Play")
  wait(600ms)
  expect heard(:melody) == "G4 A4"
  match way {
    "Tunes" => for button in ["Tunes", "Two ways round"] { tab.click(button) }
    "another tab" => _ = open_tune(:two_ways_round)
    button => tab.click(button)
  }

  expect tolls_shown(tab) == "1 1 5 4"
  wait(2s)
  expect heard(:melody) == "G4 A4 G4 C5" and tolls_shown(tab) == "3 3 5 4"
  expect tab.texts(css(".tally")) == ["3 phrases"]
}

test "a lesser change leaves the tolls alone, even by Undo or from another tab" {
  tab = open_tune(:two_ways_round)
  tab.click("Play")
  wait(2s)
  for button in ["Add an island", "Undo", "Redo"] { tab.click(button) }
  open_tab("/").click("Add an island")
  expect tab.count(css(".island")) == 6 and tolls_shown(tab) == "3 3 5 4"
}

// A bridge is tried out in the melody's voice, so hushing that would cut it off.
test "tuning a bridge hushes nothing, whatever the melody was doing" {
  tab = open_tune(:two_ways_round)
  tab.click("Play")
  for button in each("Mute Pip", "Send Pip away", "Pause,Rewind", "Pause,Rewind,Replay phrase 1")
      .split(',') {
    tab.click(button)
  }

  wait(each(0s, 5s))
  before = Speaker.hush.calls.size
  tab.click(sign_of("Alder–Birch"))
  tab.click("3 beats")
  expect Speaker.hush.calls[before..].all(call => call.args.voices.is_empty())
}

// Pip is on its second bridge, and is due to leave again in 700 ms.
fn play_into_phrase_13() -> BrowserTab {
  tab = open_tab("/#fjord={codec.base64(json.encode(fourteen_ways()))}")
  tab.click("Play")
  wait(12300ms)
  tab
}

fn signs_by(tab: BrowserTab, island: Str) -> List<Text> {
  ["Alder", "Birch"].flat_map(end => tab.texts(css(".sign[data-span='{end}–{island}'] .toll")))
}

fn latest_row(tab: BrowserTab) -> Text { tab.texts(css(".ledger tbody tr"))[0] }

const theme_as_phrase_14 = "14 Pip Theme E4 E4 Alder → Cairn → Birch 2"

test "after twelve variations the theme's signs drop, and the ledger has the lower price" {
  tab = play_into_phrase_13()
  routes = css(".ledger tbody small")
  later = tab.texts(routes)
  tab.click("Page 2")
  ways = "Cairn Dell Eider Fern Gorse Heather Ivy Juniper Kelp Lichen Moss Nettle Otter"
  expect (later + tab.texts(routes)).reversed()
    == ways.split(' ').list().map(way => "Alder → {way} → Birch")
  tab.click("Page 1")

  wait(650ms)
  expect signs_by(tab, "Cairn") == ["7", "7"] and signs_by(tab, "Dell") == ["7", "7"]
  wait(100ms)
  expect signs_by(tab, "Cairn") == ["1", "1"] and signs_by(tab, "Dell") == ["7", "7"]
  expect latest_row(tab) == theme_as_phrase_14 and tab.is_visible("Theme, for 2 coins")
  wait(1s)
  expect signs_by(tab, "Cairn") == ["10", "10"]
  expect latest_row(tab) == "15 Pip Variation 13 C5 C5 Alder → Puffin → Birch 2"
}

test "the trolls relent on the theme as it is when the goat leaves" {
  tab = play_into_phrase_13()
  tab.type("Pasture of Pip", "Otter")
  wait(750ms)
  expect latest_row(tab) == "14 Pip Theme A4 Alder → Otter 1"
  expect signs_by(tab, "Otter") == ["1", "10"] and signs_by(tab, "Cairn") == ["7", "7"]
}

test "a goat with no route stays due, and the trolls hold out until it has one" {
  tab = play_into_phrase_13()
  tab.type("Pasture of Pip", "Quartz")
  so_far = heard(:melody)
  wait(2750ms)
  expect heard(:melody) == so_far and tab.is_visible("Waiting for a route")
  expect signs_by(tab, "Otter") == ["10", "10"] and signs_by(tab, "Cairn") == ["7", "7"]
  tab.type("Pasture of Pip", "Birch")
  wait(1s)
  expect latest_row(tab) == theme_as_phrase_14
}

test "a pause and a replay of the theme leave a goat due" {
  tab = play_into_phrase_13()
  tab.click("Pause")
  before = tolls_shown(tab)
  for button in ["Page 2", "Replay phrase 1", "Page 1"] { tab.click(button) }
  wait(5s)
  expect heard(:melody).ends_with("A4 A4 E4 E4") and tolls_shown(tab) == before
  tab.click("Play")
  wait(750ms)
  expect latest_row(tab) == theme_as_phrase_14
}

test "playing the theme in the song leaves a goat due" {
  tab = play_into_phrase_13()
  for button in ["Pause", "Page 2"] { tab.click(button) }
  pick_rows(tab, [1, 1])
  for button in ["Page 1", "Play song"] { tab.click(button) }
  wait(2s)
  expect heard(:melody).ends_with("A4 A4 E4 E4")
  tab.click("Play")
  wait(750ms)
  expect latest_row(tab) == theme_as_phrase_14
}

test "building, moving a slider, muting and sending it away leave a goat due" {
  tab = play_into_phrase_13()
  tab.type("Greed", "8")
  for button in ["Add an island", "Send Pip away", "Add melody", "Mute Pip"] { tab.click(button) }
  tab.type("Pasture of Pip", "Birch")
  wait(750ms)
  expect latest_row(tab) == theme_as_phrase_14
}

test "a rewind starts the count over, even for a goat that has been sent away" {
  tab = play_into_phrase_13()
  for button in ["Send Pip away", "Add harmony"] { tab.click(button) }
  tab.type("Pasture of Clover", "Birch")
  for button in ["Rewind", "Add melody"] { tab.click(button) }
  tab.type("Pasture of Pip", "Birch")

  // Clover has made the theme dear by the time that Pip first leaves.
  wait(1050ms)
  expect tab.texts(css(".goat-card.voice-melody p")) == ["Variation 1, for 2 coins"]
}

test "a goat's dotted trail shows its theme once it's due, and the signs stay as they are" {
  // The trail goes by Otter during phrase 12, and by Cairn during phrase 13.
  (time, way) = each((11700ms, "420,460"), (12700ms, "420,100"))
  tab = open_tab("/#fjord={codec.base64(json.encode(fourteen_ways()))}")
  tab.click("Play")
  wait(time)
  for button in ["Pause", "Send Pip away", "Add melody"] { tab.click(button) }
  tab.type("Pasture of Pip", "Birch")
  expect tab.attribute(css(".trail.planned"), "points") == "100,100 {way} 260,100"
  expect signs_by(tab, "Cairn") == ["7", "7"]
}
