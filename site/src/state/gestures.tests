import test_tabs { css, open_tab }
import ../helpers { Listener, click_at, drag_to, heard, map, sign_of }
import ../sound/speaker { Speaker }

with test_tabs, Speaker = Listener {}

test "a click on open water raises an island there, but not right beside another" {
  tab = open_tab("/")
  click_at(tab, 930.0, 400.0)
  expect tab.attribute("Moss", "transform") == "translate(930 400)"
  click_at(tab, 930.0, 500.0)
  expect tab.is_visible("There's no room for an island there. Try more open water.")
  expect tab.count(css(".island")) == 13
}

test "a drag between islands builds one bridge, however often it's done" {
  tab = open_tab("/")
  for _ in 0..2 {
    drag_to(tab, (420.0, 80.0), (750.0, 95.0))
    expect tab.attribute(css(".draft path"), "d") == "M420.0 80.0 765.0 85.0"
    tab.pointer_up()
  }

  expect tab.count(css(".sign")) == 19 and tab.count(css(".draft")) == 0
  expect tab.name_of(sign_of("Dell–Ivy")) == "Dell–Ivy: A5, 2 beats, 1 coin"
  expect heard(:melody) == "A5 A5"
}

test "drawing over a bridge leaves it as it was tuned" {
  tab = open_tab("/")
  drag_to(tab, (420.0, 80.0), (230.0, 160.0))
  tab.pointer_up()
  expect tab.name_of(css(".sign.selected")) == "Birch–Dell: E5, 1½ beats, 4 coins"
}

test "a drag to open water raises an island at the bridge's end" {
  tab = open_tab("/")
  drag_to(tab, (75.0, 285.0), (80.0, 490.0))
  tab.pointer_up()
  expect tab.name_of(sign_of("Alder–Moss")) == "Alder–Moss: E4, 1 beat, 1 coin"
  expect tab.count(css(".island")) == 13
}

test "a drag that ends off the map, in the shallows or back on its island builds nothing" {
  tab = open_tab("/")
  (x, y) = each((1100.0, 400.0), (75.0, 380.0), (80.0, 290.0))
  drag_to(tab, (75.0, 285.0), (80.0, 490.0))
  tab.point_at(map, x, y)
  tab.pointer_up()
  expect tab.count(css(".island")) == 12 and tab.count(css(".sign")) == 18
  expect tab.count(css(".draft")) == 0
}

test "Move carries an island, and stops short of another" {
  tab = open_tab("/")
  tab.click("Move")
  drag_to(tab, (75.0, 285.0), (80.0, 490.0))
  tab.point_at(map, 240.0, 405.0)
  tab.pointer_up()
  expect tab.attribute("Alder", "transform") == "translate(80 490)"
  expect tab.name_of(sign_of("Alder–Birch")) == "Alder–Birch: G4, 1 beat, 1 coin"
}

test "an interrupted touch puts the island back, and a second finger can't take it over" {
  tab = open_tab("/")
  tab.click("Move")
  tab.finger_down(map, 75.0, 285.0)
  tab.finger_move(map, 80.0, 490.0)
  tab.finger_down(map, 930.0, 190.0, finger: 2)
  tab.finger_move(map, 930.0, 390.0, finger: 2)
  tab.finger_up(finger: 2)
  expect tab.attribute("Alder", "transform") == "translate(80 490)"
  tab.cancel_touch()
  expect tab.attribute("Alder", "transform") == "translate(75 285)"
  expect tab.attribute("Lichen", "transform") == "translate(930 190)"
}

test "the arrow keys move an island" {
  tab = open_tab("/")
  tab.press_in("Alder", "down")
  tab.press("right")
  expect tab.attribute("Alder", "transform") == "translate(95 305)"
}

test "where two bridges cross, neither troll hides the other" {
  tab = helpers.open_tune(:two_ways_round)
  drag_to(tab, (500.0, 120.0), (500.0, 440.0))
  tab.pointer_up()
  drag_to(tab, (200.0, 280.0), (800.0, 280.0))
  tab.pointer_up()
  expect not tab.bounding_box(sign_of("Alder–Dell"))
    .overlaps(tab.bounding_box(sign_of("Birch–Cairn")))
}

test "Add an island finds even the smallest patches of water" {
  tab = helpers.open_tune(:round_in_the_mist)
  for _ in 0..10 { tab.click("Add an island") }
  expect tab.count(css(".island")) == 20
}
