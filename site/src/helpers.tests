// What the tests share.
import json
import test_tabs { BrowserTab, TestFile, becomes_true, css, open_tab, role, wait }
import ./rules/fjord { Bridge, Fjord, Goat, Place, Settings }
import ./rules/islands { Span }
import ./rules/music { Pitch, Steps, Tempo, Voice, pitch_name }
import ./rules/performance { Performance }
import ./rules/phrases { Crossing, Phrase }
import ./rules/recording { Entry }
import ./rules/sheet { Sheet }
import ./rules/song { Song }
import ./rules/tunes { Tune }
import ./sound/speaker { Speaker }

pub fn open_tune(tune: Tune) -> BrowserTab {
  tab = open_tab("/")
  tab.click("Tunes")
  tab.click(tune.title)
  tab
}

// Opens a fjord from Tunes, and says yes if the page asks.
pub fn choose(tab: BrowserTab, title: Str) {
  for button in ["Tunes", title] { tab.click(button) }
  if tab.is_visible("Replace it") { tab.click("Replace it") }
}

// A frozen tab hears nothing of what another saves. So this opens the other in a browser of its
// own, which starts with the same fjord and song, and `thaw` brings back what it has saved.
pub fn open_while_frozen(frozen: BrowserTab, address: Str = "/") -> BrowserTab {
  first_visit = open_tab("/", browser: "other")
  copy_saves(frozen, first_visit, true)
  first_visit.close()
  open_tab(address, browser: "other")
}

// A tab that thaws may be told of the saves that it missed, or may not.
pub fn thaw(frozen: BrowserTab, other: BrowserTab, is_told: Bool = true) {
  copy_saves(other, frozen, is_told)
}

fn copy_saves(from: BrowserTab, to: BrowserTab, is_heard: Bool) {
  for key in ["work", "song"] {
    to.store(:unsent, key, from.stored(:unsent, key), is_heard: is_heard)
  }
}

// Another tab does these steps, and this one never hears of it.
pub fn unheard_by(tab: BrowserTab, steps: fn(BrowserTab)) {
  other = open_while_frozen(tab)
  steps(other)
  thaw(tab, other, is_told: false)
}

// Plays for a while, and lists the whole ledger on one page.
pub fn fill_ledger(tab: BrowserTab, time: Duration) {
  tab.click("Play")
  wait(time)
  tab.click("Pause")
  tab.type("Rows per page", "50")
}

pub fn play_until(tab: BrowserTab, rows: Int) {
  tab.click("Play")
  expect becomes_true(1m, () => tab.is_visible("Replay phrase {rows}"))
  tab.click("Pause")
}

pub fn pick_rows(tab: BrowserTab, rows: [Int]) {
  for row in rows { tab.click(role(:button, "Pick phrase {row} for the song")) }
}

// This plays "Morning crossing" as far as row 8.
pub fn open_ledger() -> BrowserTab {
  tab = open_tab("/")
  fill_ledger(tab, 12s)
  tab
}

pub fn saved_song(tab: BrowserTab) -> Text? { tab.stored(:unsent, "song") }

pub fn saved_sheets(tab: BrowserTab) -> List<Sheet> {
  json.decode<Song>(saved_song(tab) else panic("it's saved")).passages.map(it => it.sheet)
}

// A song from "Morning crossing": row 6 without Gruff, and then rows 1 to 3 twice.
pub fn arrange_morning_song() -> BrowserTab {
  tab = open_tab("/")
  fill_ledger(tab, 8s)
  pick_rows(tab, [1, 3, 6, 6])
  set_times(tab, 1, 2)
  for button in ["Gruff in passage 2", "Move passage 2 earlier"] { tab.click(button) }
  tab
}

// That song, and then the third phrase of "Two ways round", which begins at the ledger's row 7.
pub fn arrange_two_tunes() -> BrowserTab {
  tab = arrange_morning_song()
  for button in ["Tunes", "Two ways round"] { tab.click(button) }
  fill_ledger(tab, 6s)
  pick_rows(tab, [9, 9])
  tab
}

pub fn enter_tempo(tab: BrowserTab, tempo: Int) {
  tab.type("Song tempo", "{tempo}")
  tab.press("enter")
}

// The song's tempo and length, as in "88, 0:30" or "As played, 0:22".
pub fn tempo_shown(tab: BrowserTab) -> Text {
  pressed = tab.texts(css(".tempo [aria-pressed=true]")).join("")
  "{tab.value("Song tempo")}{pressed}, {tab.texts(css(".song .length"))[0]}"
}

pub fn set_times(tab: BrowserTab, passage: Int, times: Int) {
  tab.type("Times to play passage {passage}", "{times}×")
}

// The song's length and then its passages', as in "0:11, 16 beats, 8 beats".
pub fn song_shown(tab: BrowserTab) -> Text {
  tab.texts(css(".song .length, .song .beats")).join(", ")
}

// Pip has fourteen ways from Alder to Birch, by each island from Cairn to Puffin, so its theme
// stays away until the trolls relent. Quartz has no bridge. A phrase begins every second.
pub fn fourteen_ways() -> Fjord {
  var built = Fjord(settings: Settings { tempo: 120, greed: 9, patience: 16 })
  for i in 0..17 {
    _ = built.raise_island(Place { x: 100 + 160 * (i % 6), y: 100 + 180 * (i / 6) })
  }

  for way in 2..=15 {
    for end in 0..=1 {
      built.set_bridge(Span(end, way), Bridge { degree: way % 10, length: :eighth })
    }
  }

  built.set_goat(:melody, Goat { home: 0, pasture: 1 })
  built
}

// Plays on for so many steps, and lists every goat's phrases in the order that they begin.
pub fn play(edit performance: Performance, played: Fjord, steps: Int) -> List<Phrase> {
  var phrases = List<Phrase>()
  for _ in 0..steps {
    performance.advance(played)
    phrases.append(performance.departures())
  }

  phrases
}

pub fn play_from_start(played: Fjord, steps: Int) -> List<Phrase> {
  var performance = Performance()
  play(edit performance, played, steps)
}

// The passage between two of a tune's rows in the ledger, which are numbered from 1.
pub fn passage_of(tune: Tune, first: Int, second: Int) -> Sheet {
  played = tune.fjord()
  sitting = play_from_start(played, 160)
    .map(phrase => Entry { sitting: 1, tempo: played.settings.tempo, phrase })
    .sorted_by(entry => entry.key())
  Sheet.between(sitting, sitting[first - 1].phrase, sitting[second - 1].phrase)
}

// A theme that has a middle C at each of these steps.
pub fn entry_of(
  voice: Voice,
  starts: [Int],
  steps_each: Steps = 2,
  toll: Int = 1,
  tempo: Tempo = 120,
  sitting: Int = 1,
) -> Entry {
  crossings = List.filled_by(starts.size, i => Crossing {
    from: i,
    to: i + 1,
    toll,
    pitch: 60,
    start: starts[i],
    steps: steps_each,
  })

  Entry { sitting, tempo, phrase: Phrase { voice, variation: 0, crossings } }
}

pub fn note_count(sheet: Sheet) -> Int { Voice.all.sum(voice => sheet.part(voice).size) }

// A bridge is named by its ends, as in "Alder–Birch".
pub fn sign_of(bridge: Str) -> Text { css(".sign[data-span='{bridge}']") }

// The tolls on the map, in the order that the bridges were built.
pub fn tolls_shown(tab: BrowserTab) -> Text { tab.texts(css(".sign .toll")).join(" ") }

// A speaker that makes no sound. Tests read the calls that it gets.
pub data Listener {}

pub Listener is Speaker {
  fn switch_on(self) {}
  fn play(self, _voice: Voice, _pitch: Pitch, _length: Duration, _delay: Duration) {}
  fn hush(self, _voices: [Voice]) {}
}

// Every note that a voice has played so far.
pub fn heard(voice: Voice) -> Text {
  Speaker.play.calls
    .filter(call => call.args.voice == voice)
    .map(call => pitch_name(call.args.pitch))
    .join(" ")
}

pub const map = css("#map")

pub fn click_at(tab: BrowserTab, x: F64, y: F64) {
  tab.point_at(map, x, y)
  tab.pointer_down()
  tab.pointer_up()
}

// This leaves the button held down.
pub fn drag_to(tab: BrowserTab, from: (F64, F64), to: (F64, F64)) {
  tab.point_at(map, from.0, from.1)
  tab.pointer_down()
  tab.point_at(map, to.0, to.1)
}

// Presses a button, and lists the step, voice, pitch and length of each note that begins in so many
// steps at this tempo.
pub fn sounds_after(
  tab: BrowserTab,
  button: Str,
  steps: Int,
  tempo: Tempo,
) -> List<(Int, Int, Int, Duration)> {
  step_time = 30s / tempo
  var sounds = List<(Int, Int, Int, Duration)>(), sent = Speaker.play.calls.size
  tab.click(button)
  for step in 0..steps {
    wait(if step == 0 { step_time / 2 } else { step_time })
    calls = Speaker.play.calls
    for call in calls[sent..] {
      sounds.push((step, Int(call.args.voice), call.args.pitch, call.args.length))
    }

    sent = calls.size
  }

  sounds.sorted()
}

// A note's first step, voice, pitch and number of steps.
pub type Sung = (Int, Int, Int, Int)

// Those sounds as a MIDI file would have them, in steps of a quarter of a second.
pub fn notes_after(tab: BrowserTab, button: Str, steps: Int) -> List<Sung> {
  sounds_after(tab, button, steps, 120)
    .map(((step, voice, pitch, length)) => (step, voice, pitch, length.ms() / 250))
}

// `tempos` has the step of each change of tempo, and the microseconds in a beat from there on.
pub data Midi { notes: List<Sung> = [], tempos: List<(Int, Int)> = [], end_step: Int = 0 }

pub fn Midi.pitches(self, voice: Voice) -> List<Int> {
  @notes.filter(note => note.1 == Int(voice)).map(note => note.2)
}

pub fn read_midi(file: [u8]) -> Midi {
  var midi = Midi {}, ticks = 0, at = 22

  // The first step and the pitch of the note that each voice is holding.
  var held = Map<Int, (Int, Int)>()
  while at < file.size {
    var delay = 0
    loop {
      delay = delay * 128 + Int(file[at]) % 128
      at += 1
      if file[at - 1] < 128 { break }
    }

    ticks += delay
    (step, kind, voice) = (ticks / 48, file[at] / 16, Int(file[at] % 16))
    match (kind, file[at + 1]) {
      (9, pitch) => {
        expect not held.has(voice)
        held[voice] = (step, Int(pitch))
      }
      (8, ended) => {
        (start, pitch) = held.swap_remove(voice) else panic("only a note that's held can end")
        expect pitch == Int(ended)
        midi.notes.push((start, voice, pitch, step - start))
      }
      (0xf, 0x51) => {
        microseconds = Int(file[at + 3]) * 0x10000 + Int(file[at + 4]) * 0x100 + Int(file[at + 5])
        midi.tempos.push((step, microseconds))
      }
      (0xf, 0x2f) => midi.end_step = step
      else => {}
    }

    at += match kind {
      0xc => 2
      0xf => 3 + Int(file[at + 2])
      else => 3
    }
  }

  expect held.is_empty()
  midi.notes.sort()
  midi
}

// Presses a button that saves a file, and returns that.
pub fn download(tab: BrowserTab, button: Str) -> TestFile {
  count = tab.downloads().size
  tab.click(button)
  tab.downloads()[count]
}
