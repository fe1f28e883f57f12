import codec
import json
import random
import test_tabs { BrowserTab, css, open_tab, role, wait }
import ../helpers {
  Listener, arrange_morning_song, arrange_two_tunes, enter_tempo, fill_ledger, note_count,
  open_tune, pick_rows, play_until, set_times, song_shown, tempo_shown, unheard_by,
}
import ../sound/speaker { Speaker }
import ../rules/tunes { Tune }

with test_tabs, Speaker = Listener {}

const picked_rows = css(".ledger tbody tr:has([aria-current=true]) > :first-child")

// This plays "Morning crossing" as far as row 8.
fn open_ledger() -> BrowserTab {
  tab = open_tab("/")
  fill_ledger(tab, 12s)
  tab
}

fn saved_song(tab: BrowserTab) -> Text? { tab.stored(:unsent, "song") }

test "two rows make the same passage in either order, whatever is filtered or muted" {
  tab = open_tab("/")
  way = each("in order", "backward", "filtered", "muted")
  if way == "muted" { tab.click("Mute Gruff") }
  fill_ledger(tab, 12s)
  if way == "filtered" {
    for control in ["Filter by Goat", role(:checkbox, "Pip")] { tab.click(control) }
    tab.press("escape")
  }

  pick_rows(tab, if way == "backward" { [3, 1] } else { [1, 3] })
  expect song_shown(tab) == "0:08, 16 beats" and tab.count(picked_rows) == 0
  kept = json.decode<Song>(saved_song(tab) else panic("it's saved"))
  expect kept.passages[0].sheet == helpers.passage_of(:morning_crossing, 1, 3)
}

test "a first pick shows on any page, and its passage joins the end of the song" {
  tab = open_tune(:two_ways_round)
  fill_ledger(tab, 36s)
  tab.type("Rows per page", "10")
  pick_rows(tab, [15, 15, 15])
  expect tab.texts(picked_rows) == ["15"] and song_shown(tab) == "0:03, 4 beats"
  tab.click("Page 2")
  expect tab.is_visible("Picked row 15. Pick another, or the same again.")
  pick_rows(tab, [1])
  expect song_shown(tab) == "0:40, 4 beats, 60 beats"
}

test "a first pick can be cancelled, and goes when the ledger is cleared" {
  tab = open_ledger()
  pick_rows(tab, [1])
  match each("button", "key", "clear") {
    "button" => tab.click("Cancel pick")
    "key" => tab.press("escape")
    else => {
      for button in ["Clear", "Clear it"] { tab.click(button) }
      fill_ledger(tab, 12s)
    }
  }

  expect tab.count(picked_rows) == 0 and not tab.is_visible("Cancel pick")
  pick_rows(tab, [6])
  expect tab.texts(picked_rows) == ["6"] and song_shown(tab) == "0:00"
}

test "rows from different sittings are refused, and an earlier visit's can be picked" {
  tab = open_ledger()
  tab.reload()
  fill_ledger(tab, 1s)
  pick_rows(tab, [6, 9])
  expect tab.is_visible("Those rows are from different sittings. A passage has to keep to one.")
  expect song_shown(tab) == "0:00" and saved_song(tab) is none
  pick_rows(tab, [6])
  expect song_shown(tab) == "0:04, 8 beats"
}

test "nothing that's done to the ledger or the fjord alters the song, and nor does a reload" {
  tab = open_ledger()
  pick_rows(tab, [1, 3])
  before = saved_song(tab)
  tab.type("Tempo", "60")
  tab.type("Scale", "Saga (D Dorian)")
  for button in ["Clear", "Clear it", "Rewind", "Send Gruff away", "Undo", "Tunes", "Open water"] {
    tab.click(button)
  }

  tab.click("Replace it")
  tab.reload()
  expect saved_song(tab) == before and song_shown(tab) == "0:08, 16 beats"
}

test "a link doesn't carry the song" {
  tab = open_ledger()
  tab.click("Share")
  bare = tab.copied()
  pick_rows(tab, [1, 3])
  tab.click("Share")
  expect tab.copied() == bare
}

test "the player is told if the saved song can't be read, and only then" {
  notice = "Your saved song couldn't be read, so this one is empty."
  tab = open_ledger()
  expect not tab.is_visible(notice)
  tab.store(:unsent, "song", "?")
  tab.reload()
  expect tab.is_visible(notice) and song_shown(tab) == "0:00"
  pick_rows(tab, [6, 6])
  tab.reload()
  expect not tab.is_visible(notice) and song_shown(tab) == "0:04, 8 beats"
}

test "picking goes on when the browser can't save" {
  tab = open_ledger()
  pick_rows(tab, [6, 6])
  tab.set_storage_full(true)
  pick_rows(tab, [1, 3, 6, 6])
  expect song_shown(tab) == "0:15, 8 beats, 16 beats, 8 beats"
  tab.set_storage_full(false)
  pick_rows(tab, [6, 6])
  tab.reload()
  expect song_shown(tab) == "0:19, 8 beats, 16 beats, 8 beats, 8 beats"
}

fn remove_first_passage(tab: BrowserTab) {
  for button in ["Remove passage 1", "Remove it"] { tab.click(button) }
}

test "no tab writes over another's change, even one that it hasn't heard of" {
  tab = arrange_morning_song()
  if each(true, false) {
    open_tab("/").click("Gruff in passage 1")
  } else {
    unheard_by(tab, other => other.click("Gruff in passage 1"))
  }

  match each("repeat", "leave out", "move", "remove", "pick") {
    "repeat" => set_times(tab, 2, 3)
    "leave out" => tab.click("Pip in passage 1")
    "move" => for button in ["Move passage 1 later", "Move passage 1 later"] { tab.click(button) }
    "remove" => for button in ["Remove passage 2", "Remove it"] { tab.click(button) }
    else => pick_rows(tab, [1, 1])
  }

  tab.reload()
  expect tab.attribute("Gruff in passage 1", "aria-pressed") == "true"
}

test "a change finds its passage after another tab has moved it, and never lands on another" {
  tab = arrange_morning_song()
  unheard_by(tab, other => other.click("Move passage 2 earlier"))
  set_times(tab, 1, 3)
  expect song_shown(tab) == "0:27, 16 beats, 8 beats"

  tab.click("Remove passage 1")
  unheard_by(tab, remove_first_passage)
  tab.click("Remove it")
  expect tab.is_visible("That passage was removed in another tab.")
  expect song_shown(tab) == "0:11, 8 beats"
}

test "a tab that hasn't heard of another's tempo keeps it, and its change is measured at it" {
  set_time_limit(60s)
  tab = arrange_two_tunes()
  unheard_by(tab, other => enter_tempo(other, 88))
  expect tempo_shown(tab) == "As played, 0:22"
  set_times(tab, 3, 2)
  expect tempo_shown(tab) == "88, 0:33"
}

test "a tab that sets the tempo keeps a change that it hasn't heard of" {
  tab = arrange_morning_song()
  unheard_by(tab, remove_first_passage)
  enter_tempo(tab, 60)
  expect song_shown(tab) == "0:32, 16 beats"
}

// The page saved this, and made this MIDI file of it, before a song had a tempo.
const older_song = `{"passages":[{"id":0,"sheet":{`
  + `"tempos":[126,126,126,126,126,126,126,126,126,126,126,126,126,126,126,126],"parts":[`
  + `["melody",[{"from":0,"to":1,"toll":1,"pitch":67,"start":0,"steps":2},`
  + `{"from":1,"to":4,"toll":1,"pitch":69,"start":2,"steps":1},`
  + `{"from":4,"to":7,"toll":1,"pitch":72,"start":3,"steps":1},`
  + `{"from":7,"to":6,"toll":4,"pitch":76,"start":4,"steps":2},`
  + `{"from":6,"to":8,"toll":1,"pitch":74,"start":6,"steps":2},`
  + `{"from":8,"to":11,"toll":2,"pitch":72,"start":8,"steps":4}]],`
  + `["bass",[{"from":10,"to":7,"toll":4,"pitch":36,"start":0,"steps":2},`
  + `{"from":7,"to":4,"toll":1,"pitch":48,"start":2,"steps":2},`
  + `{"from":4,"to":1,"toll":1,"pitch":45,"start":4,"steps":2},`
  + `{"from":1,"to":3,"toll":4,"pitch":52,"start":6,"steps":6}]],`
  + `["harmony",[]],["bells",[]]]},"times":2,"left_out":["bass"]},{"id":1,"sheet":{`
  + `"tempos":[96,96,96,96,96,96,96,96,192,192,192,192,192,192,192,192],"parts":[`
  + `["melody",[{"from":0,"to":1,"toll":1,"pitch":67,"start":0,"steps":2},`
  + `{"from":1,"to":3,"toll":1,"pitch":72,"start":2,"steps":4},`
  + `{"from":0,"to":1,"toll":3,"pitch":67,"start":8,"steps":2},`
  + `{"from":1,"to":3,"toll":3,"pitch":72,"start":10,"steps":4}]],`
  + `["bass",[]],["harmony",[]],["bells",[]]]},"times":1,"left_out":[]}],"next_id":2}`

const older_midi = "4d546864000000060000000100604d54726b000000ab00c02e00c12000c24900c30900ff5103"
  + "07441e0090435a608043000090455a308045000090485a3080480000904c5a60804c0000904a"
  + "5a60804a000090485a8140804800814090435a608043000090455a308045000090485a308048"
  + "0000904c5a60804c0000904a5a60804a000090485a81408048008140ff51030989680090435a"
  + "608043000090485a814080480060ff510304c4b40090435a608043000090485a814080480060"
  + "ff2f00"

test "a song that was saved before it could have a tempo opens As played, with the same MIDI file" {
  tab = open_tab("/")
  tab.store(:unsent, "song", older_song)
  tab.reload()
  tab.click("Save MIDI")
  expect song_shown(tab) == "0:11, 8 beats, 8 beats" and tempo_shown(tab) == "As played, 0:11"
  expect codec.hex(tab.downloads()[0].body) == older_midi
}

fn sheets(tab: BrowserTab) -> List<Sheet> {
  json.decode<Song>(saved_song(tab) else panic("it's saved")).passages.map(it => it.sheet)
}

// Picks two rows, and reads and dismisses the one message that follows.
fn is_warned(tab: BrowserTab, rows: [Int]) -> Bool {
  pick_rows(tab, rows)
  added = "Added {beats_text(sheets(tab).last()?.steps() else 0)} beats to the song"
  warning = "{added}, but goats have yet to join in. You can play on and pick it again."
  has_warning = tab.is_visible(warning)
  expect tab.is_visible("{added}.") != has_warning
  tab.click("Dismiss")
  has_warning
}

// What picking a row twice adds, as in "10 beats, 15 notes, warned".
fn added_by(tab: BrowserTab, row: Int) -> Text {
  warned = if is_warned(tab, [row, row]) { ", warned" } else { "" }
  sheet = sheets(tab).last() else panic("it's added")
  "{beats_text(sheet.steps())} beats, {note_count(sheet)} notes{warned}"
}

test "a passage that's picked too soon is added with a warning, and never changes by itself" {
  set_time_limit(120s)
  tab = open_tune(:round_in_the_mist)
  play_until(tab, 4)
  expect added_by(tab, 2) == "10 beats, 15 notes, warned"
  expect added_by(tab, 1) == "6 beats, 15 notes"
  play_until(tab, 6)
  tab.click("Mute Tinker")
  expect added_by(tab, 2) == "10 beats, 21 notes, warned"
  play_until(tab, 7)
  expect added_by(tab, 2) == "10 beats, 22 notes"
  expect sheets(tab).map(note_count) == [15, 15, 21, 22]
}

test "there's no warning of a sitting that's over, or that's another tab's" {
  set_time_limit(120s)
  var tab = open_tune(:round_in_the_mist)
  play_until(tab, 4)
  match each("rewound", "begun again", "reloaded", "another tab's") {
    "rewound" => tab.click("Rewind")
    "begun again" => for button in ["Rewind", "Play", "Pause"] { tab.click(button) }
    "reloaded" => tab.reload()
    else => tab = open_tab("/")
  }

  expect added_by(tab, 2) == "10 beats, 15 notes"
}

test "a goat that will leave just as the passage ends isn't warned of" {
  tab = open_tune(:two_ways_round)
  play_until(tab, 1)
  expect added_by(tab, 1) == "4 beats, 2 notes"
}

test "of two rows that are both under way, only the one that a goat will join is warned of" {
  tab = open_tab("/")
  play_until(tab, 4)
  expect [added_by(tab, 3), added_by(tab, 4)] == ["8 beats, 8 notes, warned", "6 beats, 8 notes"]
}

test "a passage is warned of just if playing on and picking it again gives other notes" {
  set_time_limit(120s)
  var dice = random.new(u64(each(0..16)))
  pieces: List<Tune> = [:morning_crossing, :mountain_king, :round_in_the_mist]
  tab = open_tune(pieces[dice.below(pieces.size)])
  tab.type("Tempo", "200")
  fill_ledger(tab, 100ms + 150ms * dice.below(32))

  // The fjord may be changed, or something replayed, before the rows are picked.
  buttons: List<Text> = ["Add bells", "Send Pip away", "Mute Pip", "Replay phrase 1"]
  if buttons.get(dice.below(6)) is some(button) and tab.is_visible(button) { tab.click(button) }

  count = tab.count(css(".ledger tbody tr"))
  rows = List.filled_by(2, _ => count - dice.below(min(count, 3)))
  was_warned = is_warned(tab, rows)
  first = sheets(tab)[0]
  fill_ledger(tab, 150ms * first.steps())
  expect not is_warned(tab, rows)
  expect sheets(tab)[0] == first and (sheets(tab)[1] != first) == was_warned
}
