import codec
import test_tabs { BrowserTab, open_tab }
import ../helpers {
  Listener, arrange_morning_song, arrange_two_tunes, enter_tempo, open_ledger, pick_rows,
  saved_song, set_times, song_shown, tempo_shown, unheard_by,
}
import ../sound/speaker { Speaker }

with test_tabs, Speaker = Listener {}

test "nothing that's done to the ledger or the fjord alters the song, and nor does a reload" {
  tab = open_ledger()
  pick_rows(tab, [1, 3])
  before = saved_song(tab)
  tab.type("Tempo", "60")
  tab.type("Scale", "Saga (D Dorian)")
  for button in ["Clear", "Clear it", "Rewind", "Send Gruff away", "Undo", "Tunes", "Open water"] {
    tab.click(button)
  }

  tab.click("Replace it")
  tab.reload()
  expect saved_song(tab) == before and song_shown(tab) == "0:08, 16 beats"
}

test "a link doesn't carry the song" {
  tab = open_ledger()
  tab.click("Share")
  bare = tab.copied()
  pick_rows(tab, [1, 3])
  tab.click("Share")
  expect tab.copied() == bare
}

test "the player is told if the saved song can't be read, and only then" {
  notice = "Your saved song couldn't be read, so this one is empty."
  tab = open_ledger()
  expect not tab.is_visible(notice)
  tab.store(:unsent, "song", "?")
  tab.reload()
  expect tab.is_visible(notice) and song_shown(tab) == "0:00"
  pick_rows(tab, [6, 6])
  tab.reload()
  expect not tab.is_visible(notice) and song_shown(tab) == "0:04, 8 beats"
}

test "picking goes on when the browser can't save" {
  tab = open_ledger()
  pick_rows(tab, [6, 6])
  tab.set_storage_full(true)
  pick_rows(tab, [1, 3, 6, 6])
  expect song_shown(tab) == "0:15, 8 beats, 16 beats, 8 beats"
  tab.set_storage_full(false)
  pick_rows(tab, [6, 6])
  tab.reload()
  expect song_shown(tab) == "0:19, 8 beats, 16 beats, 8 beats, 8 beats"
}

fn remove_first_passage(tab: BrowserTab) {
  for button in ["Remove passage 1", "Remove it"] { tab.click(button) }
}

test "no tab writes over another's change, even one that it hasn't heard of" {
  tab = arrange_morning_song()
  if each(true, false) {
    open_tab("/").click("Gruff in passage 1")
  } else {
    unheard_by(tab, other => other.click("Gruff in passage 1"))
  }

  match each("repeat", "leave out", "move", "remove", "pick") {
    "repeat" => set_times(tab, 2, 3)
    "leave out" => tab.click("Pip in passage 1")
    "move" => for button in ["Move passage 1 later", "Move passage 1 later"] { tab.click(button) }
    "remove" => for button in ["Remove passage 2", "Remove it"] { tab.click(button) }
    else => pick_rows(tab, [1, 1])
  }

  tab.reload()
  expect tab.attribute("Gruff in passage 1", "aria-pressed") == "true"
}

test "a change finds its passage after another tab has moved it, and never lands on another" {
  tab = arrange_morning_song()
  unheard_by(tab, other => other.click("Move passage 2 earlier"))
  set_times(tab, 1, 3)
  expect song_shown(tab) == "0:27, 16 beats, 8 beats"

  tab.click("Remove passage 1")
  unheard_by(tab, remove_first_passage)
  tab.click("Remove it")
  expect tab.is_visible("That passage was removed in another tab.")
  expect song_shown(tab) == "0:11, 8 beats"
}

test "a tab that hasn't heard of another's tempo keeps it, and its change is measured at it" {
  set_time_limit(60s)
  tab = arrange_two_tunes()
  unheard_by(tab, other => enter_tempo(other, 88))
  expect tempo_shown(tab) == "As played, 0:22"
  set_times(tab, 3, 2)
  expect tempo_shown(tab) == "88, 0:33"
}

test "a tab that sets the tempo keeps a change that it hasn't heard of" {
  tab = arrange_morning_song()
  unheard_by(tab, remove_first_passage)
  enter_tempo(tab, 60)
  expect song_shown(tab) == "0:32, 16 beats"
}

// The page saved this, and made this MIDI file of it, before a song had a tempo.
const older_song = `{"passages":[{"id":0,"sheet":{`
  + `"tempos":[126,126,126,126,126,126,126,126,126,126,126,126,126,126,126,126],"parts":[`
  + `["melody",[{"from":0,"to":1,"toll":1,"pitch":67,"start":0,"steps":2},`
  + `{"from":1,"to":4,"toll":1,"pitch":69,"start":2,"steps":1},`
  + `{"from":4,"to":7,"toll":1,"pitch":72,"start":3,"steps":1},`
  + `{"from":7,"to":6,"toll":4,"pitch":76,"start":4,"steps":2},`
  + `{"from":6,"to":8,"toll":1,"pitch":74,"start":6,"steps":2},`
  + `{"from":8,"to":11,"toll":2,"pitch":72,"start":8,"steps":4}]],`
  + `["bass",[{"from":10,"to":7,"toll":4,"pitch":36,"start":0,"steps":2},`
  + `{"from":7,"to":4,"toll":1,"pitch":48,"start":2,"steps":2},`
  + `{"from":4,"to":1,"toll":1,"pitch":45,"start":4,"steps":2},`
  + `{"from":1,"to":3,"toll":4,"pitch":52,"start":6,"steps":6}]],`
  + `["harmony",[]],["bells",[]]]},"times":2,"left_out":["bass"]},{"id":1,"sheet":{`
  + `"tempos":[96,96,96,96,96,96,96,96,192,192,192,192,192,192,192,192],"parts":[`
  + `["melody",[{"from":0,"to":1,"toll":1,"pitch":67,"start":0,"steps":2},`
  + `{"from":1,"to":3,"toll":1,"pitch":72,"start":2,"steps":4},`
  + `{"from":0,"to":1,"toll":3,"pitch":67,"start":8,"steps":2},`
  + `{"from":1,"to":3,"toll":3,"pitch":72,"start":10,"steps":4}]],`
  + `["bass",[]],["harmony",[]],["bells",[]]]},"times":1,"left_out":[]}],"next_id":2}`

const older_midi = "4d546864000000060000000100604d54726b000000ab00c02e00c12000c24900c30900ff5103"
  + "07441e0090435a608043000090455a308045000090485a3080480000904c5a60804c0000904a"
  + "5a60804a000090485a8140804800814090435a608043000090455a308045000090485a308048"
  + "0000904c5a60804c0000904a5a60804a000090485a81408048008140ff51030989680090435a"
  + "608043000090485a814080480060ff510304c4b40090435a608043000090485a814080480060"
  + "ff2f00"

test "a song that was saved before it could have a tempo opens As played, with the same MIDI file" {
  tab = open_tab("/")
  tab.store(:unsent, "song", older_song)
  tab.reload()
  tab.click("Save MIDI")
  expect song_shown(tab) == "0:11, 8 beats, 8 beats" and tempo_shown(tab) == "As played, 0:11"
  expect codec.hex(tab.downloads()[0].body) == older_midi
}
