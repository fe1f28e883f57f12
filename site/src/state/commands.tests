import test_tabs { css, open_tab, role }
import ../helpers { drag_to, sign_of }

// These tests leave the real synthesizer in place, so that it gets run too.
with test_tabs

test "Space plays and pauses, unless it's pressing a button" {
  tab = open_tab("/")
  tab.press("space")
  expect tab.is_visible("Pause")
  tab.press_in("Mute Pip", "space")
  expect tab.is_visible("Pause") and tab.attribute("Mute Pip", "aria-pressed") == "true"
  tab.press_in(role(:button, "Alder"), "space")
  expect tab.is_visible("Play")
  tab.press("r")
  expect tab.is_disabled("Rewind")
}

test "a bridge can be selected, removed and brought back by keys alone" {
  tab = open_tab("/")
  tab.press_in(sign_of("Alder–Birch"), "enter")
  expect tab.is_focused(css("#inspector"))
  for (key, bridges) in [("delete", 17), ("delete", 17), ("ctrl+z", 18), ("ctrl+shift+z", 17)] {
    tab.press(key)
    expect tab.count(css(".sign")) == bridges
  }
}

test "Escape, or a change of tool, abandons a drag" {
  tab = open_tab("/")
  tab.press("space")
  drag_to(tab, (75.0, 285.0), (80.0, 490.0))
  tab.press(each("escape", "m"))
  tab.pointer_up()
  expect tab.count(css(".island")) == 12 and tab.is_disabled("Undo")
}

test "a drag from an island that sinks meanwhile builds nothing" {
  tab = open_tab("/")
  tab.click(role(:button, "Cairn"))
  drag_to(tab, (240.0, 405.0), (80.0, 490.0))
  tab.press("delete")
  tab.pointer_up()
  expect tab.count(css(".island")) == 11 and tab.count(css(".sign")) == 15
}

test "the help opens and closes" {
  tab = open_tab("/")
  tab.press("?")
  expect tab.is_visible("The law of the fjord")
  expect tab.screen().contains("twelve variations in a row")
  expect tab.is_visible("Making a song") and tab.is_visible("Give it one tempo.")
  tab.press("escape")
  expect not tab.is_visible("The law of the fjord")
}

test "Space ticks a box in the ledger's filter" {
  tab = open_tab("/")
  for button in ["Play", "Pause", "Filter by Goat"] { tab.press_in(button, "enter") }
  tab.press_in(role(:checkbox, "Gruff"), "space")
  expect tab.is_checked(role(:checkbox, "Gruff")) and tab.is_visible("Play")
}

test "a key that's pressed in a menu or the filter is no shortcut, and Escape just closes that" {
  set_time_limit(120s)
  opener = each("Tunes", "Bridge to…", "Filter by Goat")
  tab = open_tab("/")
  for button in ["Play", "Pause", role(:button, "Cairn"), opener] { tab.press_in(button, "enter") }
  if opener == "Filter by Goat" { tab.focus(role(:checkbox, "Gruff")) }
  before = tab.screen()
  for command in (all() + aliases()).filter(it => it.id is not :play | :let_go) {
    tab.press(command.keys.replace("mod", "ctrl"))
    expect (command.keys, tab.screen()) == (command.keys, before)
  }

  expect tab.count(css(":popover-open :focus")) == 1
  tab.press("escape")
  expect tab.is_focused(opener) and tab.is_visible("Cairn Island")
}
