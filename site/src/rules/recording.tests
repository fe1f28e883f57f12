import ../helpers { entry_of }

test "keys sort by sitting, step and voice, however many digits those have" {
  var keys = List<Text>()
  for sitting in [9, 10, 1_800_000_000_000, 10_000_000_000_000] {
    for start in [0, 8, 12, 100, 99_996, 100_000, 999_999_996, 1_000_000_000] {
      for voice in Voice.all { keys.push(entry_of(voice, [start], sitting: sitting).key()) }
    }
  }

  for i in 1..keys.size { expect keys[i - 1] < keys[i] }
}

test "a phrase that was cut short isn't heard after the cut" {
  // The bass set out for 20 steps, but started over at step 4, and was home again by step 8.
  sitting: List<Entry> = [
    entry_of(:bass, List.filled_by(10, i => 2 * i)),
    entry_of(:bass, [4]),
    entry_of(:melody, [8]),
  ]
  expect unfinished_at(sitting, 3) == [entry_of(:bass, [0, 2]), sitting[1], sitting[2]]
  expect unfinished_at(sitting, 4) == sitting[1..]
  expect unfinished_at(sitting, 8) == sitting[2..]
}
