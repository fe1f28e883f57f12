import test_tabs { becomes_true, css, open_tab, wait }
import ./helpers {
  Listener, click_at, download, heard, open_tune, pick_rows, read_midi, sign_of, song_shown,
  tolls_shown,
}
import ./sound/speaker { Speaker }

with test_tabs, Speaker = Listener {}

test "the first visit shows a tune, with each bridge's note and toll halfway across it" {
  tab = open_tab("/")
  expect tab.count(css(".island")) == 12
  expect tab.texts(css(".sign .pitch"))[..6] == ["G4", "A4", "C5", "E5", "D5", "C5"]
  expect tolls_shown(tab) == "1 1 1 1 1 1 2 4 3 3 2 3 6 4 6 3 3 2"
  expect tab.attribute(sign_of("Alder–Birch"), "transform") == "translate(152.5 222.5)"
  expect tab.texts(css(".island:has(.voice-melody .hut)")) == ["Alder"]
  expect tab.texts(css(".island:has(.voice-melody .flag)")) == ["Lichen"]
}

test "the first song in README.md goes as it says" {
  set_time_limit(120s)
  tab = open_tune(:two_ways_round)
  expect tab.count(css(".island")) == 4 and tolls_shown(tab) == "1 1 5 4"
  tab.click("Play")
  wait(7s)
  tab.click("Pause")
  tune = "G4 C5 G4 C5 A4 E4"
  expect heard(:melody) == tune
  expect tab.texts(css(".ledger tbody tr")) == [
    "3 Pip Variation 1 A4 E4 Alder → Cairn → Dell 9",
    "2 Pip Theme G4 C5 Alder → Birch → Dell 6",
    "1 Pip Theme Sitting begins G4 C5 Alder → Birch → Dell 2",
  ]

  pick_rows(tab, [1, 3])
  expect tab.is_visible("Added 12 beats to the song.") and song_shown(tab) == "0:08, 12 beats"
  tab.click("Play song")
  wait(8s)
  expect heard(:melody) == "{tune} {tune}"

  // Ten and a half seconds are 463,050 frames of four bytes.
  tab.click("Save WAV")
  expect becomes_true(60s, () => tab.downloads().size == 1)
  expect tab.downloads().map(file => (file.name, file.body.size))
    == [("troll-bridge-song.wav", 44 + 4 * 463_050)]
  midi = download(tab, "Save MIDI")
  expect midi.name == "troll-bridge-song.mid"
  expect read_midi(midi.body).pitches(:melody) == [67, 72, 67, 72, 69, 64]
}

// At the opening tune's tempo, a step takes 238 ms.
test "goats walk their routes, and the tolls rise behind them" {
  tab = open_tab("/")
  theme = "75,285 230,160 405,280 595,395 585,175 765,85 930,190"
  expect tab.attribute(css(".trail.planned.voice-melody"), "points") == theme

  tab.click("Play")
  wait(100ms)
  expect tab.attribute(css(".trail.voice-melody:not(.planned)"), "points") == theme
  expect tab.attribute(css(".goat.voice-melody"), "transform") == "translate(152.5 222.5)"

  wait(700ms)
  expect tab.attribute(css(".goat.voice-melody"), "transform") == "translate(595.0 395.0)"
  expect tolls_shown(tab) == "4 4 1 1 1 1 2 4 3 3 2 3 6 4 6 3 3 2"
  expect tab.count(css(".troll.awake")) == 2
}

// In an <svg>, what comes later is drawn on top.
test "a goat on a bridge passes behind its toll, and a click on the troll still selects it" {
  tab = open_tab("/")
  for button in ["Play", "Pause"] { tab.click(button) }
  expect tab.count(css("#map > .stride")) == 2
  expect tab.count(css("#map > .stride ~ .sign .toll")) == 18
  expect tab.count(css("#map > .sign ~ * .goat-figure")) == 0

  click_at(tab, 152.0, 200.0)
  expect tab.attribute(css(".sign.selected"), "data-span") == "Alder–Birch"
}

test "Pause holds everything where it is, and Rewind starts over" {
  tab = open_tab("/")
  at_first = tolls_shown(tab)
  expect tab.is_disabled("Rewind")
  tab.click("Play")
  wait(800ms)
  hushes = Speaker.hush.calls.size
  tab.click("Pause")
  expect Speaker.hush.calls.size == hushes + 1
  wait(1m)
  expect tolls_shown(tab).starts_with("4 4 1 ")

  tab.click("Rewind")
  expect tolls_shown(tab) == at_first
  expect tab.attribute(css(".goat.voice-melody"), "transform") == "translate(75.0 285.0)"
}

test "each goat sounds its bridges' notes, for as long as it takes to cross them" {
  tab = open_tab("/")
  wait(1s)
  expect Speaker.play.calls.is_empty()

  tab.click("Play")
  wait(3s)
  expect heard(:melody) == "G4 A4 C5 E5 D5 C5"
  expect heard(:bass) == "C2 E3 G3"
  expect Speaker.play.calls[..3].map(call => call.args.length.ms()) == [476, 1428, 238]
}

test "the page fits a phone, where a bridge's panel is in view as soon as it's tapped" {
  tab = open_tab("/")
  tab.resize(390, 800)
  tab.click("Play")
  tab.tap(sign_of("Alder–Birch"))
  expect not tab.overflows_horizontally(css("html"))
  expect not tab.bounding_box("Replay phrase 1")
    .overlaps(tab.bounding_box("Save as MIDI from phrase 1"))
  panel = tab.bounding_box(css("#inspector"))
  expect panel.y + panel.height <= 800.0 and panel.x >= 0.0 and panel.x + panel.width <= 390.0
}

test "on a phone, the map can be magnified without the page scrolling sideways" {
  tab = open_tab("/")
  tab.resize(390, 800)
  fitted = tab.bounding_box(helpers.map).width
  tab.click("Magnify the map")
  expect tab.bounding_box(helpers.map).width == 760.0
    and not tab.overflows_horizontally(css("html"))
  tab.click("Show the whole map")
  expect tab.bounding_box(helpers.map).width == fitted and fitted <= 390.0
}

test "nothing that's done at random breaks the page" {
  set_time_limit(120s)
  tab = open_tab("/")
  tab.click("Play")
  tab.run_random_steps(60)
}
