import test_tabs { BrowserTab, open_tab }

with test_tabs

// Greed has to be at 5, in the middle. This leaves the button held down.
fn drag_greed_to_the_end(tab: BrowserTab) {
  box = tab.bounding_box("Greed")
  tab.point_at("Greed", box.width / 2.0, box.height / 2.0)
  tab.pointer_down()
  tab.point_at("Greed", box.width - 4.0, box.height / 2.0)
}

fn let_go_in_the_middle(tab: BrowserTab) {
  box = tab.bounding_box("Greed")
  tab.point_at("Greed", box.width / 2.0, box.height / 2.0)
  tab.pointer_up()
}

test "a slider that was dragged back to where it began still follows Undo" {
  tab = open_tab("/")
  tab.type("Greed", "5")
  drag_greed_to_the_end(tab)
  let_go_in_the_middle(tab)
  tab.press("ctrl+z")
  expect tab.value("Greed") == "3"
}

test "however a drag ends, the slider shows what's in force" {
  tab = open_tab("/")
  tab.type("Greed", "5")
  drag_greed_to_the_end(tab)
  (is_undone, comes_back) = (each(false, true), each(false, true))
  if is_undone { tab.press("ctrl+z") }
  if comes_back { let_go_in_the_middle(tab) } else { tab.pointer_up() }
  shown = tab.value("Greed")
  if not is_undone {
    expect shown == if comes_back { "5" } else { "9" }
  }

  tab.reload()
  expect shown == tab.value("Greed")
}

test "a finger sets a slider as it's lifted, and not if the touch is interrupted" {
  tab = open_tab("/")
  tab.type("Greed", "5")
  box = tab.bounding_box("Greed")
  tab.finger_down("Greed", box.width / 2.0, box.height / 2.0)
  tab.finger_move("Greed", box.width - 4.0, box.height / 2.0)
  (is_lifted, greed) = each((true, "9"), (false, "5"))
  if is_lifted { tab.finger_up() } else { tab.cancel_touch() }
  expect tab.value("Greed") == greed
  tab.reload()
  expect tab.value("Greed") == greed
}
