import test_tabs { css, role, wait }
import ../helpers { Listener, heard, open_tune, tolls_shown }
import ../sound/speaker { Speaker }

with test_tabs, Speaker = Listener {}

const statuses = css(".goat-card p")

// In "Two ways round", a phrase begins every 2.5 seconds.
test "more goats add bass and harmony, and drive up the same tolls" {
  tab = open_tune(:two_ways_round)
  tab.click("Add harmony")
  tab.click("Add bass")
  tab.click("Play")
  wait(2s)
  expect (heard(:melody), heard(:harmony), heard(:bass)) == ("G4 C5", "D4 G4", "C3")
  expect tolls_shown(tab) == "5 5 5 4"

  wait(600ms)
  expect tab.texts(statuses)
    == ["Variation 1, for 9 coins", "Variation 1, for 9 coins", "Theme, for 2 coins"]
}

test "a muted goat is silent, but still raises the tolls" {
  tab = open_tune(:two_ways_round)
  tab.click("Mute Pip")
  tab.click("Play")
  wait(2s)
  expect heard(:melody) == "" and tolls_shown(tab) == "3 3 5 4"
}

test "a goat follows its new home, pasture and speed" {
  tab = open_tune(:two_ways_round)
  tab.type("Home of Pip", "Dell")
  expect tab.texts(statuses) == ["Lives at the pasture"]
  tab.type("Pasture of Pip", "Cairn")
  expect (tab.value("Home of Pip"), tab.value("Pasture of Pip")) == ("3", "2")
  tab.click("Pip at half speed")
  tab.click("Play")
  wait(2s)
  expect heard(:melody) == "E4" and Speaker.play.calls[0].args.length == 1250ms
}

test "a goat that's sent away in mid-walk plays no more" {
  tab = open_tune(:two_ways_round)
  tab.click("Play")
  tab.click("Send Pip away")
  wait(5s)
  expect heard(:melody) == "G4" and tab.count(css(".goat")) == 0
  expect tab.is_visible("It's quiet here without a goat.")
}

test "a goat with no route says so, and makes no sound" {
  tab = open_tune(:open_water)
  tab.click("Play")
  wait(5s)
  expect tab.texts(statuses) == ["Waiting for a route"] and Speaker.play.calls.is_empty()
}

test "a goat can't be added until there's an island for it" {
  tab = open_tune(:open_water)
  tab.click("Send Pip away")
  for island in ["Alder", "Birch"] {
    tab.press_in(role(:button, island), "enter")
    tab.press("backspace")
  }

  expect tab.count(css(".island")) == 0
  tab.click("Add melody")
  expect tab.is_visible("A goat needs an island to stand on.") and tab.count(statuses) == 0
  for button in ["Add an island", "Add melody"] { tab.click(button) }
  expect tab.texts(statuses) == ["Lives at the pasture"]
}
