import ../helpers { entry_of }

test "a replay takes each phrase's tempo in the step that it begins" {
  var replay = Replay(
    [
      entry_of(:bass, [0, 2, 4, 6, 8, 10], tempo: 60),
      entry_of(:melody, [4], tempo: 180),
      entry_of(:melody, [8], tempo: 90),
    ],
    2,
  )
  var tempos = List<Int>()
  for _ in 2..10 {
    replay.advance()
    tempos.push(replay.tempo())
  }

  expect tempos == [60, 60, 180, 180, 180, 180, 90, 90]
}

test "keys sort by sitting, step and voice, however many digits those have" {
  var keys = List<Text>()
  for sitting in [9, 10, 1_800_000_000_000, 10_000_000_000_000] {
    for start in [0, 8, 12, 100, 99_996, 100_000, 999_999_996, 1_000_000_000] {
      for voice in Voice.all { keys.push(entry_of(voice, [start], sitting: sitting).key()) }
    }
  }

  for i in 1..keys.size { expect keys[i - 1] < keys[i] }
}

test "a phrase that was cut short isn't heard after the cut" {
  // The bass set out for 20 steps, but started over at step 4, and was home again by step 8.
  sitting: List<Entry> = [
    entry_of(:bass, List.filled_by(10, i => 2 * i)),
    entry_of(:bass, [4]),
    entry_of(:melody, [8]),
  ]
  expect heard_from(sitting, 3) == [entry_of(:bass, [0, 2]), sitting[1], sitting[2]]
  expect heard_from(sitting, 4) == sitting[1..]
  expect heard_from(sitting, 8) == sitting[2..]
}

test "a replay lasts until every goat has grazed, though a shorter phrase began later" {
  var replay = Replay([entry_of(:bass, [0, 2, 4, 6, 8]), entry_of(:melody, [4])], 0)
  var goats_out = List<Int>()
  while not replay.is_over() {
    replay.advance()
    goats_out.push(replay.walks().size)
  }

  expect goats_out == [1, 1, 1, 1, 2, 2, 2, 2, 1, 1, 1, 1, 0]
}
