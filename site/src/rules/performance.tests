import ../helpers { fourteen_ways, play }
import ./fjord { Bridge, Place, Settings }
import ./music { Length }

// From Alder (0) to Dell (3), it's 2 coins by Birch (1), and 4 by Cairn (2). Each way takes 3
// beats.
fn diamond() -> Fjord {
  var diamond = Fjord(settings: Settings { greed: 2, patience: 16 })
  for x in [100, 300, 500, 700] { _ = diamond.raise_island(Place { x, y: 100 }) }
  diamond.set_bridge(Span(0, 1), Bridge { degree: 0 })
  diamond.set_bridge(Span(1, 3), Bridge { degree: 1, length: :half })
  diamond.set_bridge(Span(0, 2), Bridge { degree: 2, length: :half, starting_toll: 3 })
  diamond.set_bridge(Span(2, 3), Bridge { degree: 3 })
  diamond.set_goat(:melody, Goat { home: 0, pasture: 3 })
  diamond
}

test "the theme is priced out, and comes back" {
  var performance = Performance()
  played = play(edit performance, diamond(), 32)
  expect played.map(phrase => "{phrase.start()} {phrase.title()} {phrase.fare()}")
    == ["0 Theme 2", "8 Variation 1 4", "16 Theme 6", "24 Variation 1 8"]
  expect played[1].route_text() == "Alder → Cairn → Dell"
  expect played[1].crossings.map(it => "{it.pitch} from {it.start} to {it.end()}")
    == ["64 from 8 to 12", "67 from 12 to 14"]
}

test "a toll rises once the goat is across, and not before" {
  var performance = Performance()
  _ = play(edit performance, diamond(), 2)
  expect troll_at(performance.trolls, Span(0, 1)).markup == 0
  _ = play(edit performance, diamond(), 1)
  expect troll_at(performance.trolls, Span(0, 1)).markup == 2
}

test "a toll doesn't fall while a goat is on the bridge" {
  var map = diamond(), performance = Performance()
  map.settings.patience = 2
  map.set_bridge(Span(0, 3), Bridge { degree: 0, length: :dotted_half })
  map.remove_bridge(Span(0, 1))

  // The second crossing takes steps 8 to 13, which is longer than the troll's patience.
  _ = play(edit performance, map, 14)
  expect troll_at(performance.trolls, Span(0, 3)).markup == 2
}

test "goats that leave together see the same prices, and both raise them" {
  var map = diamond(), performance = Performance()
  map.set_goat(:bass, Goat { home: 3, pasture: 0 })
  played = play(edit performance, map, 8)
  expect played.map(phrase => phrase.fare()) == [2, 2]
  expect performance.prices(map).values() == [5, 5, 3, 1]
}

test "a plodding goat takes twice as long, and keeps its route as prices rise" {
  var map = diamond(), performance = Performance()
  map.set_goat(:bass, Goat { home: 0, pasture: 3, plods: true })
  bass = play(edit performance, map, 12)[1]
  expect bass.end() == 12 and bass.stops() == [0, 1, 3]
  expect performance.walks.get(:bass) == bass
}

test "a goat with no route waits, and leaves once there's a bridge" {
  var map = diamond(), performance = Performance()
  map.remove_bridge(Span(0, 1))
  map.remove_bridge(Span(2, 3))
  expect play(edit performance, map, 9).is_empty()
  expect play(edit performance, diamond(), 4).map(phrase => phrase.start()) == [12]
}

test "a goat that lives at its pasture plays nothing" {
  var map = diamond(), performance = Performance()
  map.set_goat(:melody, Goat { home: 1, pasture: 1 })
  expect play(edit performance, map, 9).is_empty()
}

test "a goat starts over if a bridge ahead has gone, but not for one that's behind it" {
  var map = diamond(), performance = Performance()
  _ = play(edit performance, map, 3)
  map.remove_bridge(Span(0, 1))
  performance.advance(map)
  expect performance.walks.has(:melody)
  map.remove_bridge(Span(1, 3))
  performance.advance(map)
  expect performance.departures().map(phrase => phrase.stops()) == [[0, 2, 3]]
}

type Corner = Int where 0 <= it < 4

type Move =
  | pass(u8)
  | build(Corner, Corner, Bridge)
  | demolish(Corner, Corner)
  | herd(Voice, Corner, Corner, Bool)
  | dismiss(Voice)

test "whatever is changed in mid-tune, goats keep to bridges and pay what's posted" (
  moves: List<Move>,
) {
  var map = diamond(), performance = Performance()
  for move in moves {
    match move {
      :pass(steps) => _ = play(edit performance, map, steps % 16)
      :build(a, b, bridge) => if a != b { map.set_bridge(Span(a, b), bridge) }
      :demolish(a, b) => map.remove_bridge(Span(a, b))
      :herd(voice, home, pasture, plods) => map.set_goat(voice, Goat { home, pasture, plods })
      :dismiss(voice) => map.remove_goat(voice)
    }

    step = performance.next_step
    performance.advance(map)
    prices = performance.prices(map)
    for phrase in performance.departures() {
      expect phrase.crossings.all(crossing => prices.get(crossing.span()) == crossing.toll)
    }

    for voice, phrase in performance.walks {
      expect map.goats.has(voice)
      if phrase.crossing_at(step) is some(crossing) { expect map.bridges.has(crossing.span()) }
    }
  }
}

// Pip's next phrase is its fourteenth, and it has played only variations since its first.
fn about_to_relent(map: Fjord) -> Performance {
  var performance = Performance()
  melody = play(edit performance, map, 52).filter(phrase => phrase.voice == :melody)
  expect melody.size == 13 and melody[1..].all(phrase => phrase.variation > 0)
  performance
}

fn next_departures(edit performance: Performance, map: Fjord) -> List<Text> {
  play(edit performance, map, 1).map(it => "{it.title()}, {it.route_text()}, {it.fare()}")
}

test "the trolls relent before any goat leaves, even one that came before the goat that's due" {
  var map = fourteen_ways(), performance = about_to_relent(fourteen_ways())
  map.remove_goat(:melody)
  map.set_goat(:bass, Goat { home: 2, pasture: 15 })
  map.set_goat(:melody, Goat { home: 0, pasture: 1 })
  expect next_departures(edit performance, map)
    == ["Theme, Cairn → Alder → Puffin, 2", "Theme, Alder → Cairn → Birch, 2"]
}

test "the trolls relent for every goat that's due, muted or not" {
  var map = fourteen_ways()
  map.set_goat(:bass, Goat { home: 0, pasture: 1, is_muted: true })
  var performance = about_to_relent(map)
  map.set_goat(:bass, Goat { home: 3, pasture: 4, is_muted: true })
  expect next_departures(edit performance, map)
    == ["Theme, Alder → Cairn → Birch, 2", "Theme, Dell → Alder → Eider, 2"]
}

test "the trolls relent even if the theme is the only way left" {
  var map = fourteen_ways(), performance = about_to_relent(fourteen_ways())
  for way in 3..=15 { map.sink_island(way) }
  expect next_departures(edit performance, map) == ["Theme, Alder → Cairn → Birch, 2"]
}

test "a goat on the bridge keeps its phrase, and raises the toll if it gets across after the drop" {
  (length, toll_afterwards) = each((Length.half, 1), (Length.dotted_half, 10))
  var map = fourteen_ways(), performance = Performance()
  _ = play(edit performance, map, 48)

  // The bass gets across in the very step that Pip leaves, or a beat later.
  map.set_bridge(Span(1, 2), Bridge { degree: 0, length })
  map.set_goat(:bass, Goat { home: 1, pasture: 2 })
  bass = play(edit performance, map, 4)[1]
  expect next_departures(edit performance, map) == ["Theme, Alder → Cairn → Birch, 2"]
  expect performance.walks.get(:bass) == bass and bass.fare() == 7
  _ = play(edit performance, map, 2)
  expect performance.prices(map).get(Span(1, 2)) == toll_afterwards
}

test "a phrase that's cut short counts, and so do those from before a goat was sent away" {
  map = fourteen_ways()
  var deserted = fourteen_ways(), performance = Performance(), titles = List<Text>()
  deserted.remove_goat(:melody)
  _ = play(edit performance, map, 4)
  for _ in 0..13 {
    titles.append(play(edit performance, map, 1).map(phrase => phrase.title()))
    _ = play(edit performance, deserted, 3)
  }

  expect titles[..12].all(title => title == "Variation 1") and titles[12] == "Theme"
}

test "the trolls don't relent for a goat that can't leave, and it stays due" {
  var stuck = fourteen_ways(), performance = about_to_relent(fourteen_ways())
  match each("no route", "lives at its pasture", "sent away") {
    "no route" => stuck.set_goat(:melody, Goat { home: 0, pasture: 16 })
    "lives at its pasture" => stuck.set_goat(:melody, Goat { home: 0, pasture: 0 })
    else => stuck.remove_goat(:melody)
  }

  expect play(edit performance, stuck, 8).is_empty()
  expect performance.prices(stuck).values()[..2] == [7, 7]
  expect next_departures(edit performance, fourteen_ways()) == ["Theme, Alder → Cairn → Birch, 2"]
}
