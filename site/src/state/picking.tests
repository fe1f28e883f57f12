import random
import test_tabs { BrowserTab, css, open_tab, role }
import ../helpers {
  Listener, fill_ledger, note_count, open_ledger, open_tune, passage_of, pick_rows, play_until,
  saved_sheets, saved_song, song_shown,
}
import ../rules/tunes { Tune }
import ../sound/speaker { Speaker }

with test_tabs, Speaker = Listener {}

const picked_rows = css(".ledger tbody tr:has([aria-current=true]) > :first-child")

test "two rows make the same passage in either order, whatever is filtered or muted" {
  tab = open_tab("/")
  way = each("in order", "backward", "filtered", "muted")
  if way == "muted" { tab.click("Mute Gruff") }
  fill_ledger(tab, 12s)
  if way == "filtered" {
    for control in ["Filter by Goat", role(:checkbox, "Pip")] { tab.click(control) }
    tab.press("escape")
  }

  pick_rows(tab, if way == "backward" { [3, 1] } else { [1, 3] })
  expect song_shown(tab) == "0:08, 16 beats" and tab.count(picked_rows) == 0
  expect saved_sheets(tab)[0] == passage_of(:morning_crossing, 1, 3)
}

test "a first pick shows on any page, and its passage joins the end of the song" {
  tab = open_tune(:two_ways_round)
  fill_ledger(tab, 36s)
  tab.type("Rows per page", "10")
  pick_rows(tab, [15, 15, 15])
  expect tab.texts(picked_rows) == ["15"] and song_shown(tab) == "0:03, 4 beats"
  tab.click("Page 2")
  expect tab.is_visible("Picked row 15. Pick another, or the same again.")
  pick_rows(tab, [1])
  expect song_shown(tab) == "0:40, 4 beats, 60 beats"
}

test "a first pick can be cancelled, and goes when the ledger is cleared" {
  tab = open_ledger()
  pick_rows(tab, [1])
  match each("button", "key", "clear") {
    "button" => tab.click("Cancel pick")
    "key" => tab.press("escape")
    else => {
      for button in ["Clear", "Clear it"] { tab.click(button) }
      fill_ledger(tab, 12s)
    }
  }

  expect tab.count(picked_rows) == 0 and not tab.is_visible("Cancel pick")
  pick_rows(tab, [6])
  expect tab.texts(picked_rows) == ["6"] and song_shown(tab) == "0:00"
}

test "rows from different sittings are refused, and an earlier visit's can be picked" {
  tab = open_ledger()
  tab.reload()
  fill_ledger(tab, 1s)
  pick_rows(tab, [6, 9])
  expect tab.is_visible("Those rows are from different sittings. A passage has to keep to one.")
  expect song_shown(tab) == "0:00" and saved_song(tab) is none
  pick_rows(tab, [6])
  expect song_shown(tab) == "0:04, 8 beats"
}

// Picks two rows, and reads and dismisses the one message that follows.
fn is_warned(tab: BrowserTab, rows: [Int]) -> Bool {
  pick_rows(tab, rows)
  added = "Added {beats_text(saved_sheets(tab).last()?.steps() else 0)} beats to the song"
  warning = "{added}, but goats have yet to join in. You can play on and pick it again."
  has_warning = tab.is_visible(warning)
  expect tab.is_visible("{added}.") != has_warning
  tab.click("Dismiss")
  has_warning
}

// What picking a row twice adds, as in "10 beats, 15 notes, warned".
fn added_by(tab: BrowserTab, row: Int) -> Text {
  warned = if is_warned(tab, [row, row]) { ", warned" } else { "" }
  sheet = saved_sheets(tab).last() else panic("it's added")
  "{beats_text(sheet.steps())} beats, {note_count(sheet)} notes{warned}"
}

test "a passage that's picked too soon is added with a warning, and never changes by itself" {
  set_time_limit(120s)
  tab = open_tune(:round_in_the_mist)
  play_until(tab, 4)
  expect added_by(tab, 2) == "10 beats, 15 notes, warned"
  expect added_by(tab, 1) == "6 beats, 15 notes"
  play_until(tab, 6)
  tab.click("Mute Tinker")
  expect added_by(tab, 2) == "10 beats, 21 notes, warned"
  play_until(tab, 7)
  expect added_by(tab, 2) == "10 beats, 22 notes"
  expect saved_sheets(tab).map(note_count) == [15, 15, 21, 22]
}

test "there's no warning of a sitting that's over, or that's another tab's" {
  set_time_limit(120s)
  var tab = open_tune(:round_in_the_mist)
  play_until(tab, 4)
  match each("rewound", "begun again", "reloaded", "another tab's") {
    "rewound" => tab.click("Rewind")
    "begun again" => for button in ["Rewind", "Play", "Pause"] { tab.click(button) }
    "reloaded" => tab.reload()
    else => tab = open_tab("/")
  }

  expect added_by(tab, 2) == "10 beats, 15 notes"
}

test "a goat that will leave just as the passage ends isn't warned of" {
  tab = open_tune(:two_ways_round)
  play_until(tab, 1)
  expect added_by(tab, 1) == "4 beats, 2 notes"
}

test "of two rows that are both under way, only the one that a goat will join is warned of" {
  tab = open_tab("/")
  play_until(tab, 4)
  expect [added_by(tab, 3), added_by(tab, 4)] == ["8 beats, 8 notes, warned", "6 beats, 8 notes"]
}

test "a passage is warned of just if playing on and picking it again gives other notes" {
  set_time_limit(120s)
  var dice = random.new(u64(each(0..16)))
  pieces: List<Tune> = [:morning_crossing, :mountain_king, :round_in_the_mist]
  tab = open_tune(pieces[dice.below(pieces.size)])
  tab.type("Tempo", "200")
  fill_ledger(tab, 100ms + 150ms * dice.below(32))

  // The fjord may be changed, or something replayed, before the rows are picked.
  buttons: List<Text> = ["Add bells", "Send Pip away", "Mute Pip", "Replay phrase 1"]
  if buttons.get(dice.below(6)) is some(button) and tab.is_visible(button) { tab.click(button) }

  count = tab.count(css(".ledger tbody tr"))
  rows = List.filled_by(2, _ => count - dice.below(min(count, 3)))
  was_warned = is_warned(tab, rows)
  first = saved_sheets(tab)[0]
  fill_ledger(tab, 150ms * first.steps())
  expect not is_warned(tab, rows)
  expect saved_sheets(tab)[0] == first and (saved_sheets(tab)[1] != first) == was_warned
}
