import test_tabs { css, open_tab, wait }
import ../helpers { Listener, heard, open_tune, sign_of, tolls_shown }

with test_tabs, Speaker = Listener {}

test "however a fjord takes another's place in mid-play, it's played from its beginning" {
  way = each("Tunes", "Undo", "Redo", "another tab")
  tab = open_tune(:two_ways_round)
  if way == "Redo" {
    tab.click("Undo")
  } else {
    for button in ["Tunes", "Morning crossing"] { tab.click(button) }
  }

  tab.click("Play")
  wait(600ms)
  expect heard(:melody) == "G4 A4"
  match way {
    "Tunes" => for button in ["Tunes", "Two ways round"] { tab.click(button) }
    "another tab" => _ = open_tune(:two_ways_round)
    button => tab.click(button)
  }

  expect tolls_shown(tab) == "1 1 5 4"
  wait(2s)
  expect heard(:melody) == "G4 A4 G4 C5" and tolls_shown(tab) == "3 3 5 4"
  expect tab.texts(css(".tally")) == ["3 phrases"]
}

test "a lesser change leaves the tolls alone, even by Undo or from another tab" {
  tab = open_tune(:two_ways_round)
  tab.click("Play")
  wait(2s)
  for button in ["Add an island", "Undo", "Redo"] { tab.click(button) }
  open_tab("/").click("Add an island")
  expect tab.count(css(".island")) == 6 and tolls_shown(tab) == "3 3 5 4"
}

// A bridge is tried out in the melody's voice, so hushing that would cut it off.
test "tuning a bridge hushes nothing, whatever the melody was doing" {
  tab = open_tune(:two_ways_round)
  tab.click("Play")
  for button in each("Mute Pip", "Send Pip away", "Pause,Rewind", "Pause,Rewind,Replay phrase 1")
      .split(',') {
    tab.click(button)
  }

  wait(each(0s, 5s))
  before = Speaker.hush.calls.size
  tab.click(sign_of("Alder–Birch"))
  tab.click("3 beats")
  expect Speaker.hush.calls[before..].all(call => call.args.voices.is_empty())
}
