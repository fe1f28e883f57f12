import ./phrases { Crossing }

// A phrase of so many notes, each of which takes two steps.
fn sung(voice: Voice, start: Int, notes: Int, tempo: Tempo = 120) -> Entry {
  crossings = List.filled_by(notes, i => Crossing {
    from: i,
    to: i + 1,
    toll: 1,
    pitch: 60,
    start: start + 2 * i,
    steps: 2,
  })

  Entry { sitting: 1, tempo, phrase: Phrase { voice, variation: 0, crossings } }
}

test "a replay takes each phrase's tempo in the step that it begins" {
  var replay = Replay(
    [sung(:bass, 0, 6, tempo: 60), sung(:melody, 4, 1, tempo: 180), sung(:melody, 8, 1, tempo: 90)],
    2,
  )
  var tempos = List<Int>()
  for _ in 2..10 {
    replay.advance()
    tempos.push(replay.tempo())
  }

  expect tempos == [60, 60, 180, 180, 180, 180, 90, 90]
}
