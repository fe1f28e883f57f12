import ../helpers { entry_of }

test "a replay takes each phrase's tempo in the step that it begins" {
  var replay = LedgerReplay(
    [
      entry_of(:bass, [0, 2, 4, 6, 8, 10], tempo: 60),
      entry_of(:melody, [4], tempo: 180),
      entry_of(:melody, [8], tempo: 90),
    ],
    2,
  )
  var tempos = List<Int>()
  for _ in 2..10 {
    replay.advance()
    tempos.push(replay.scene().tempo)
  }

  expect tempos == [60, 60, 180, 180, 180, 180, 90, 90]
}

test "a replay lasts until every goat has grazed, though a shorter phrase began later" {
  var replay = LedgerReplay([entry_of(:bass, [0, 2, 4, 6, 8]), entry_of(:melody, [4])], 0)
  var goats_out = List<Int>()
  while not replay.scene().is_over {
    replay.advance()
    goats_out.push(replay.walks().size)
  }

  expect goats_out == [1, 1, 1, 1, 2, 2, 2, 2, 1, 1, 1, 1, 0]
}
