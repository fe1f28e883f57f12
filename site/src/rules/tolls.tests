const settings = Settings { greed: 3, patience: 2 }

test "two goats that cross together each raise the toll" {
  expect Troll { markup: 1, idle_steps: 3 }.after(Traffic { crossings: 2 }, settings)
    == Troll { markup: 7 }
}

test "a bridge with a goat on it isn't neglected" {
  expect Troll { markup: 5, idle_steps: 3 }.after(Traffic { is_in_use: true }, settings)
    == Troll { markup: 5 }
}

test "a neglected toll comes down each time that the troll's patience runs out" {
  var troll = Troll { markup: 12 }, markups = List<Int>()
  for _ in 0..16 {
    for _ in 0..steps_per_beat { troll = troll.after(Traffic {}, settings) }
    markups.push(troll.markup)
  }

  expect markups == [12, 9, 9, 6, 6, 4, 4, 3, 3, 2, 2, 1, 1, 0, 0, 0]
}
