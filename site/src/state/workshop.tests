import test_tabs { css, open_tab }
import ../helpers { Listener, drag_to, open_tune }

with test_tabs, Speaker = Listener {}

test "a whole drag is one step to undo" {
  tab = open_tab("/")
  tab.click("Move")
  drag_to(tab, (75.0, 285.0), (80.0, 400.0))
  tab.point_at(helpers.map, 80.0, 490.0)
  tab.pointer_up()
  tab.click("Undo")
  expect tab.attribute("Alder", "transform") == "translate(75 285)" and tab.is_disabled("Undo")
}

test "a twenty-first island is refused, and is no step to undo" {
  set_time_limit(60s)
  tab = open_tune(:open_water)
  for _ in 0..18 { tab.click("Add an island") }
  expect tab.count(css(".island")) == 20 and tab.count(css(".toast")) == 0
  tab.click("Add an island")
  expect tab.is_visible("The fjord holds only 20 islands.") and tab.count(css(".toast")) == 1
  tab.click("Undo")
  expect tab.count(css(".island")) == 19
}
