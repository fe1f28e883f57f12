import test_tabs { BrowserTab, open_tab }

with test_tabs

// Greed has to be at 5, in the middle. This leaves the button held down.
fn drag_greed_to_the_end(tab: BrowserTab) {
  box = tab.bounding_box("Greed")
  tab.point_at("Greed", box.width / 2.0, box.height / 2.0)
  tab.pointer_down()
  tab.point_at("Greed", box.width - 4.0, box.height / 2.0)
}

fn let_go_in_the_middle(tab: BrowserTab) {
  box = tab.bounding_box("Greed")
  tab.point_at("Greed", box.width / 2.0, box.height / 2.0)
  tab.pointer_up()
}

test "a slider that was dragged back to where it began still follows Undo" {
  tab = open_tab("/")
  tab.type("Greed", "5")
  drag_greed_to_the_end(tab)
  let_go_in_the_middle(tab)
  tab.press("ctrl+z")
  expect tab.value("Greed") == "3"
}
