import test_tabs { css, wait }
import ../helpers { Listener, heard, open_tune, tolls_shown }
import ../sound/speaker { Speaker }

with test_tabs, Speaker = Listener {}

test "the trolls and the music do as their sliders say" {
  tab = open_tune(:two_ways_round)
  expect ["Greed", "Patience", "Tempo", "Scale"].map(field => tab.value(field))
    == ["2", "4", "96", "meadow"]
  expect tab.texts(css(".reading"))
    == ["2 coins more after a crossing", "cheaper every 4 idle beats", "96 beats a minute"]

  tab.type("Greed", "9")
  tab.type("Patience", "2")
  tab.type("Tempo", "60")
  tab.type("Scale", "Mountain (A minor)")
  tab.click("Play")
  wait(1.1s)
  expect heard(:melody) == "D4 F4" and tolls_shown(tab) == "10 1 5 4"
  wait(2s)
  expect tolls_shown(tab) == "7 10 5 4"

  // With nobody crossing, each toll sinks to its starting price and no further.
  tab.click("Send Pip away")
  wait(30s)
  expect tolls_shown(tab) == "1 1 5 4"
}

test "each slider, and the song's tempo, goes from its least to its most" {
  tab = open_tune(:two_ways_round)
  limits = ["Greed", "Patience", "Tempo", "Song tempo"].map(
    field => ["min", "max"].filter_map(name => tab.attribute(field, name)).join(" to ")
  )
  expect limits == ["1 to 9", "2 to 16", "50 to 200", "50 to 200"]
  expect tab.attribute("Song tempo", "placeholder") == "50 to 200"
  tab.click("Help")
  expect tab.screen().contains("Type a Song tempo from 50 to 200 and press Enter")
}
