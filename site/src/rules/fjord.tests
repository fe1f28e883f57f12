// Alder, Birch and Cairn are in a row, and a goat lives on the two at the ends.
fn three_in_a_row() -> Fjord {
  var fjord = Fjord()
  for x in [100, 300, 500] { _ = fjord.raise_island(Place { x, y: 100 }) }
  fjord.set_bridge(Span(0, 1), Bridge { degree: 0 })
  fjord.set_bridge(Span(1, 2), Bridge { degree: 1 })
  fjord.set_bridge(Span(0, 2), Bridge { degree: 2 })
  fjord.set_goat(:melody, Goat { home: 0, pasture: 2 })
  fjord
}

test "a sunken island takes only its own bridges, and frees its name" {
  var fjord = three_in_a_row()
  fjord.sink_island(1)
  expect fjord.bridges.keys() == [Span(0, 2)]
  expect fjord.raise_island(Place { x: 900, y: 400 }) == 1
}

test "a goat's home and pasture can't be sunk" {
  var fjord = three_in_a_row()
  expect fjord.sink_island(each(0, 2)) fails :goat_lives_there
  expect fjord == three_in_a_row()
}

test "islands keep their distance" {
  var fjord = three_in_a_row()
  expect fjord.raise_island(Place { x: 100, y: 229 }) fails :no_room
  fjord.move_island(0, Place { x: 171, y: 100 })
  expect fjord == three_in_a_row()
  fjord.move_island(0, Place { x: 170, y: 100 })
  expect fjord.islands.get(0) == Place { x: 170, y: 100 }
}

test "there's open water for an island of every name, and then no more names" {
  var fjord = Fjord()
  for _ in 0..most_islands {
    _ = fjord.raise_island(fjord.open_water() else panic("it's full"))
  }

  expect fjord.raise_island(Place { x: 940, y: 500 }) fails :too_many_islands
}

test "a bridge needs two islands" {
  var fjord = three_in_a_row()
  expect fjord.set_bridge(Span(1, 1), Bridge { degree: 0 }) fails :same_island
  expect fjord.set_bridge(Span(1, 7), Bridge { degree: 0 }) fails :no_such_island
}

test "a fjord reads back from JSON, unless it has been made to break a rule" {
  saved = json.encode(three_in_a_row())
  expect json.try_decode<Fjord>(saved) == three_in_a_row()

  (good, bad) = each(
    (`"starting_toll":1`, `"starting_toll":0`),
    (`"starting_toll":1`, `"starting_toll":1.5`),
    (`"pasture":2`, `"pasture":9`),
    (`"second":2`, `"second":9`),
  )
  expect json.try_decode<Fjord>(saved.replace(good, bad)) is none
}
