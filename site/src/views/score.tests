import test_tabs { BrowserTab, css, wait }
import ../helpers { Listener, open_tune }
import ../sound/speaker { Speaker }

with test_tabs, Speaker = Listener {}

fn sounding(tab: BrowserTab) -> List<Text> {
  ["x", "y", "width"].filter_map(name => tab.attribute(css(".score .sounding"), name))
}

test "the score puts each note at its time and pitch, under its phrase's title" {
  tab = open_tune(:two_ways_round)
  tab.click("Play")
  wait(5.1s)
  expect tab.texts(css(".score .title")) == ["Theme", "Theme", "Var. 1"]
  expect tab.count(css(".score .note")) == 6 and tab.count(css(".score .ahead")) == 1

  // This is an A4 of four steps, from step 16.
  expect sounding(tab) == ["160", "59", "39"]

  // The end of step 16 is rolling up to the playhead, at 760.
  expect tab.attribute(css(".roll"), "style")?.contains("590px") == true

  tab.click("Replay phrase 2")
  expect tab.count(css(".score .note")) == 2 and sounding(tab) == ["80", "63", "19"]
  tab.click("Rewind")
  expect tab.count(css(".score .note")) == 0
}

test "the score drops the notes that a goat never reached" {
  tab = open_tune(:two_ways_round)
  tab.click("Play")
  tab.click("Send Pip away")
  wait(2s)
  expect tab.count(css(".score .note")) == 1
}

test "in a replay, a phrase that was cut short gives way to its goat's next" {
  tab = open_tune(:two_ways_round)
  tab.click("Pip at half speed")
  tab.click("Play")
  tab.click(helpers.sign_of("Birch–Dell"))
  tab.click("Remove bridge")
  wait(2s)

  // The lost note and the next phrase were both to begin at step 4.
  tab.click("Replay all goats from phrase 1")
  wait(2s)
  expect tab.count(css(".score .note")) == 3 and sounding(tab) == ["40", "59", "79"]
}
