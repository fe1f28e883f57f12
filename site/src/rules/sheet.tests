import ../helpers { passage_of }
import ./ledger_replay { LedgerReplay }
import ./music { Steps, beats_text, pitch_name }

fn pitches(sheet: Sheet, voice: Voice) -> Text {
  sheet.part(voice).map(note => pitch_name(note.pitch)).join(" ")
}

fn beats(sheet: Sheet, voice: Voice) -> Text {
  sheet.part(voice).map(note => beats_text(note.steps)).join(" ")
}

test "a passage is the same in either order, and cuts a note that's held over its end" {
  sheet = passage_of(:morning_crossing, 1, 3)
  expect sheet == passage_of(:morning_crossing, 3, 1)
  expect sheet.tempos == List.filled(2 * 16, 126) and sheet.goats() == [:melody, :bass]
  expect pitches(sheet, :melody) == "G4 A4 C5 E5 D5 C5 E4 D4 E4 G4 A4"
  expect pitches(sheet, :bass) == "C2 E3 G3 E2 C3 G3 C2"
  expect beats(sheet, :bass) == "3 2 1 1 2 1 2"
}

test "a passage takes up a note that's held over its start" {
  sheet = passage_of(:morning_crossing, 6, 6)
  expect sheet.steps() == 2 * 8
  expect pitches(sheet, :melody) == "G4 A4 C5 E5 D5 C5"
  expect (pitches(sheet, :bass), beats(sheet, :bass)) == ("C2 C3 A2 E3", "1 1 1 3")
}

test "a passage lasts until both its rows are over, though the earlier ends last" {
  sheet = passage_of(:round_in_the_mist, 2, 3)
  expect sheet.steps() == 2 * 10
  expect Voice.all.map(voice => sheet.part(voice).size) == [7, 3, 7, 5]
  expect pitches(sheet, :harmony).ends_with("B3") and pitches(sheet, :bells).ends_with("A5")

  short = passage_of(:round_in_the_mist, 3, 3)
  expect short.steps() == 2 * 6
  expect pitches(short, :bass).ends_with("E2") and beats(short, :bass).ends_with(" 1")
  expect pitches(short, :bells).ends_with("E5") and beats(short, :bells).ends_with(" 1")
}

// A goat leaves so many half bars after the row before. It may not be back from its last walk.
type Gap = Int where 0 <= it <= 3
data Departure { gap: Gap, voice: Voice, tempo: Tempo, first: Steps, others: List<Steps> }

fn ledger_of(departures: [Departure]) -> List<Entry> {
  var book = Map<Text, Entry>(), start = 0
  for i, departure in departures {
    start += 4 * departure.gap
    var crossings = List<Crossing>(), step = start
    for steps in [departure.first] + departure.others {
      crossings.push(Crossing {
        from: 0,
        to: 1,
        toll: 1,
        pitch: (i + step) % 128,
        start: step,
        steps,
      })

      step += steps
    }

    phrase = Phrase { voice: departure.voice, variation: 0, crossings }
    entry = Entry { sitting: 1, tempo: departure.tempo, phrase }
    book[entry.key()] = entry
  }

  book.values().sorted_by(entry => entry.key())
}

test "a passage has what a replay of all the goats plays, at its tempos" (
  first: Departure,
  others: List<Departure>,
  picks: (u8, u8),
) {
  sitting = ledger_of([first] + others)
  (a, b) = (sitting[Int(picks.0) % sitting.size], sitting[Int(picks.1) % sitting.size])
  sheet = Sheet.between(sitting, a.phrase, b.phrase)

  start = min(a.phrase.start(), b.phrase.start())
  var replay = LedgerReplay(unfinished_at(sitting, start), start)
  var replayed = List<(Int, Int, Int, Int)>()
  for step, tempo in sheet.tempos {
    replay.advance()
    scene = replay.scene()
    expect tempo == scene.tempo
    for note in scene.sounds.map(sound => sound.note) {
      steps = min(note.crossing.steps, sheet.steps() - step)
      replayed.push((Int(note.voice), step, steps, note.crossing.pitch))
    }
  }

  written = Voice.all.flat_map(
    voice => sheet.part(voice).map(it => (Int(voice), Int(it.start), Int(it.steps), Int(it.pitch)))
  )
  expect written == replayed.sorted()
}

test "a phrase that was cut short still ends its passage as it's listed" {
  long = Departure { gap: 0, voice: :bass, tempo: 60, first: 16, others: [16] }
  sitting = ledger_of([long, Departure { ..long, gap: 1, first: 2, others: [] }])
  sheet = Sheet.between(sitting, sitting[0].phrase, sitting[0].phrase)
  expect sheet.steps() == 36 and beats(sheet, :bass) == "2 1"
}
