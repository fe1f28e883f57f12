import ./phrases { Crossing }

// A phrase of so many notes, each of which takes two steps.
fn sung(voice: Voice, start: Int, notes: Int, tempo: Tempo = 120) -> Entry {
  crossings = List.filled_by(notes, i => Crossing {
    from: i,
    to: i + 1,
    toll: 1,
    pitch: 60,
    start: start + 2 * i,
    steps: 2,
  })

  Entry { sitting: 1, tempo, phrase: Phrase { voice, variation: 0, crossings } }
}

test "a replay takes each phrase's tempo in the step that it begins" {
  var replay = Replay(
    [sung(:bass, 0, 6, tempo: 60), sung(:melody, 4, 1, tempo: 180), sung(:melody, 8, 1, tempo: 90)],
    2,
  )
  var tempos = List<Int>()
  for _ in 2..10 {
    replay.advance()
    tempos.push(replay.tempo())
  }

  expect tempos == [60, 60, 180, 180, 180, 180, 90, 90]
}

test "keys sort by sitting, step and voice, however many digits those have" {
  var keys = List<Text>()
  for sitting in [9, 10, 1_800_000_000_000, 10_000_000_000_000] {
    for start in [0, 8, 12, 100, 99_996, 100_000, 999_999_996, 1_000_000_000] {
      for voice in Voice.all { keys.push(Entry { ..sung(voice, start, 1), sitting }.key()) }
    }
  }

  for i in 1..keys.size { expect keys[i - 1] < keys[i] }
}

test "a phrase that was cut short isn't heard after the cut" {
  // The bass set out for 20 steps, but started over at step 4, and was home again by step 8.
  sitting: List<Entry> = [sung(:bass, 0, 10), sung(:bass, 4, 1), sung(:melody, 8, 1)]
  expect heard_from(sitting, 3) == [sung(:bass, 0, 2), sitting[1], sitting[2]]
  expect heard_from(sitting, 4) == sitting[1..]
  expect heard_from(sitting, 8) == sitting[2..]
}

test "a replay lasts until every goat has grazed, though a shorter phrase began later" {
  var replay = Replay([sung(:bass, 0, 5), sung(:melody, 4, 1)], 0), goats_out = List<Int>()
  while not replay.is_over() {
    replay.advance()
    goats_out.push(replay.walks().size)
  }

  expect goats_out == [1, 1, 1, 1, 2, 2, 2, 2, 1, 1, 1, 1, 0]
}
