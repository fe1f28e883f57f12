import test_tabs { BrowserTab, css, open_tab }
import ../helpers {
  Listener, arrange_morning_song, fill_ledger, open_tune, pick_rows, set_times, song_shown,
}
import ../sound/speaker { Speaker }

with test_tabs, Speaker = Listener {}

const too_long = "That would make the song longer than 5 minutes."

fn goats_heard(tab: BrowserTab) -> List<Text> { tab.texts(css(".passage [aria-pressed=true]")) }

test "each passage shows its goats, its beats and how often it plays" {
  tab = arrange_morning_song()
  expect song_shown(tab) == "0:19, 8 beats, 16 beats"
  expect tab.texts(css(".passage .singer")) == ["Pip", "Gruff", "Pip", "Gruff"]
  expect goats_heard(tab) == ["Pip", "Pip", "Gruff"]
  expect [1, 2].map(number => tab.value("Times to play passage {number}")) == ["1", "2"]
}

test "a passage's picture has each note at its time and pitch, and dims a goat that's left out" {
  tab = arrange_morning_song()
  expect tab.attribute(css(".picture .left-out"), "d") == "M0 -36h1.8M2 -48h1.8M4 -45h1.8M6 -52h5.8"
  expect tab.attribute(css(".picture:has(.left-out)"), "viewBox") == "0 -80 16 48"
}

test "with every goat left out a passage is a rest, and they can be brought back" {
  tab = arrange_morning_song()
  expect not tab.is_visible("A rest")
  tab.click("Pip in passage 1")
  expect tab.is_visible("A rest") and song_shown(tab) == "0:19, 8 beats, 16 beats"
  tab.click("Gruff in passage 1")
  expect not tab.is_visible("A rest") and goats_heard(tab) == ["Gruff", "Pip", "Gruff"]
}

test "a passage is removed only after a yes, and Undo leaves the song alone" {
  tab = arrange_morning_song()
  for button in ["Add an island", "Remove passage 1", "Cancel"] { tab.click(button) }
  expect song_shown(tab) == "0:19, 8 beats, 16 beats"
  for button in ["Remove passage 1", "Remove it", "Undo"] { tab.click(button) }
  expect song_shown(tab) == "0:15, 16 beats" and tab.count(css(".island")) == 12
}

test "a song of exactly five minutes is allowed, and any further passage is refused" {
  tab = open_tune(:two_ways_round)
  fill_ledger(tab, 41s)
  pick_rows(tab, [1, 15])
  set_times(tab, 1, 8)
  expect song_shown(tab) == "5:00, 60 beats" and not tab.is_visible(too_long)
  pick_rows(tab, [1, 1])
  expect song_shown(tab) == "5:00, 60 beats" and tab.is_visible(too_long)
}

test "too many repeats are refused, and leave as many as there were" {
  tab = open_tune(:two_ways_round)
  fill_ledger(tab, 41s)
  pick_rows(tab, [1, 16])
  for times in [7, 8] { set_times(tab, 1, times) }
  expect song_shown(tab) == "4:40, 64 beats" and tab.is_visible(too_long)
  expect tab.value("Times to play passage 1") == "7"
}

test "the song can be picked and arranged by keys alone" {
  set_time_limit(120s)
  tab = open_tab("/")
  fill_ledger(tab, 12s)
  for row in [1, 3, 6, 6] { tab.press_in("Pick phrase {row} for the song", "space") }
  tab.press_in("Gruff in passage 1", "space")
  tab.press_in("Move passage 1 later", "enter")
  expect tab.is_focused("Move passage 2 later")
  tab.press("enter")
  expect song_shown(tab) == "0:11, 8 beats, 16 beats"

  tab.focus("Move passage 2")
  for key in ["space", "up", "space"] { tab.press(key) }
  expect song_shown(tab) == "0:11, 16 beats, 8 beats"
    and goats_heard(tab) == ["Pip", "Pip", "Gruff"]
  expect tab.is_visible("Play")

  for button in ["Remove passage 2", "Remove it"] { tab.press_in(button, "enter") }
  expect song_shown(tab) == "0:08, 16 beats" and tab.count(css(".song:focus-within")) == 1
}

test "on a phone, a first pick moves no row, and a passage of four goats fits" {
  set_time_limit(120s)
  tab = open_tune(:round_in_the_mist)
  tab.resize(360, 800)
  fill_ledger(tab, 1s)
  unpicked = tab.bounding_box(css(".picking")).height
  tab.tap("Pick phrase 2 for the song")
  status = tab.bounding_box(css(".picking"))
  expect status.height == unpicked and 0.0 <= status.y < 800.0
  tab.tap("Pick phrase 3 for the song")
  tab.tap("Tinker in passage 1")
  expect goats_heard(tab) == ["Pip", "Gruff", "Clover"]
  expect not tab.overflows_horizontally(css("html"))
    and not tab.overflows_horizontally(css(".song"))
}
