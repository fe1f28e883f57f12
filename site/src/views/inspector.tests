import test_tabs { css, open_tab, role, wait }
import ../helpers { Listener, heard, sign_of, tolls_shown }
import ../sound/speaker { Speaker }

with test_tabs, Speaker = Listener {}

test "a bridge takes a note, a duration and a starting toll, and plays as it's tuned" {
  tab = open_tab("/")
  tab.click(sign_of("Alder–Birch"))
  tab.click(role(:button, "D5"))
  tab.click("3 beats")
  expect heard(:melody) == "G4 D5 D5"
  tab.type("Starting toll", "9")
  expect tab.name_of(sign_of("Alder–Birch")) == "Alder–Birch: D5, 3 beats, 9 coins"

  // The way by Cairn is now the cheaper.
  expect tab.attribute(css(".trail.voice-melody"), "points")?.starts_with("75,285 240,405 ") == true
}

test "a new starting toll keeps what the troll has added" {
  tab = open_tab("/")
  tab.click("Play")
  wait(600ms)
  tab.click("Pause")
  tab.click(sign_of("Alder–Birch"))
  expect tab.value("Starting toll") == "1" and tab.is_visible("The troll asks 4 coins.")
  tab.type("Starting toll", "10")
  expect tab.is_visible("The troll asks 13 coins.")
}

test "a goat that's cut off in mid-walk goes home, and is silent until there's a way again" {
  tab = open_tab("/")
  tab.click("Play")
  wait(100ms)
  for bridge in ["Ivy–Lichen", "Juniper–Lichen"] {
    tab.click(sign_of(bridge))
    tab.click("Remove bridge")
  }

  // The last two notes are those of the bridges as they were clicked.
  wait(10s)
  expect heard(:melody) == "G4 C5 A4"
  expect tab.attribute(css(".goat.stranded"), "transform") == "translate(75.0 285.0)"

  tab.press_in(role(:button, "Lichen"), "enter")
  tab.click("Bridge to…")
  tab.click(role(:menuitem, "Alder"))
  wait(1s)
  expect heard(:melody) == "G4 C5 A4 C5 C5" and tab.count(css(".goat.stranded")) == 0
}

test "an island can be sunk once no goat lives there" {
  tab = open_tab("/")
  tab.press_in(role(:button, "Alder"), "enter")
  tab.click("Sink island")
  expect tab.is_visible("A goat's home or pasture is on that island. Move that first.")

  tab.press_in(role(:button, "Birch"), "enter")
  tab.click("Pip's home")
  tab.press_in(role(:button, "Alder"), "enter")
  tab.click("Sink island")
  expect tab.count(css(".island")) == 11 and tab.count(css(".sign")) == 16
  expect tab.count(css(".inspector")) == 0
}

test "the panel and the sign show a bridge's own note and duration" {
  tab = open_tab("/")
  tab.click(sign_of("Birch–Dell"))
  expect tab.texts(css(".keys [aria-pressed=true]")) == ["E5"]
  expect tab.name_of(css(".lengths [aria-pressed=true]")) == "1½ beats"

  // These count a written note's hollow heads, its stem and flag, and its dots.
  for (length, marks) in [
    ("½ beat", [0, 2, 0]),
    ("1 beat", [0, 1, 0]),
    ("1½ beats", [0, 1, 1]),
    ("2 beats", [1, 1, 0]),
    ("3 beats", [1, 1, 1]),
    ("4 beats", [1, 0, 0]),
  ] {
    tab.click(length)
    expect [".hollow", "path", "circle"].map(
      mark => tab.count(css(".selected .note-symbol {mark}"))
    ) == marks
  }
}

test "even in a pause, a goat doesn't stand on a bridge that has gone" {
  tab = open_tab("/")
  tab.click("Play")
  tab.click("Pause")
  tab.click(sign_of("Alder–Birch"))
  tab.click("Remove bridge")
  expect tab.attribute(css(".goat.voice-melody"), "transform") == "translate(75.0 285.0)"
}

test "a bridge that's removed and brought back in a pause has a new troll" {
  tab = open_tab("/")
  tab.click("Play")
  wait(800ms)
  tab.click("Pause")
  expect tolls_shown(tab).starts_with("4 4 1 ")
  tab.click(sign_of("Alder–Birch"))
  tab.click("Remove bridge")
  tab.click("Undo")
  expect tolls_shown(tab).starts_with("1 4 1 ")
}
