// Ready-made fjords to listen to and build on.
import ./fjord { Bridge, Fjord, Goat, Place, Settings, StartingToll }
import ./islands { Island, Span }
import ./music { Degree, Length, Voice }

pub table Tune      | title: Str          | blurb: Str {
  morning_crossing  | "Morning crossing"  | "A bright tune over a plodding bass"
  two_ways_round    | "Two ways round"    | "One goat and four bridges, to see how it works"
  mountain_king     | "The mountain king" | "Grieg's tune, until the trolls get greedy"
  round_in_the_mist | "Round in the mist" | "Four goats, each in the others' way"
  open_water        | "Open water"        | "Two islands, and the rest is up to you"
}

pub fn Tune.fjord(self) -> Fjord {
  sketch = match self {
    :morning_crossing => morning_crossing
    :two_ways_round => two_ways_round
    :mountain_king => mountain_king
    :round_in_the_mist => round_in_the_mist
    :open_water => open_water
  }

  sketch.build() catch _ { panic("a ready-made tune keeps the rules") }
}

pub fn is_ready_made(map: Fjord) -> Bool { Tune.all.any(tune => tune.fjord() == map) }

// Bridges and goats name an island by its position in `places`.
data Sketch {
  settings: Settings,
  places: List<(Int, Int)>,
  bridges: List<(Island, Island, Degree, Length, StartingToll)>,
  goats: List<(Voice, Goat)>,
}

fn Sketch.build(self) -> Fjord {
  var built = Fjord(settings: @settings)
  for (x, y) in @places { _ = built.raise_island(Place { x, y }) }
  for (from, to, degree, length, starting_toll) in @bridges {
    built.set_bridge(Span(from, to), Bridge { degree, length, starting_toll })
  }

  for (voice, goat) in @goats { built.set_goat(voice, goat) }
  built
}

const morning_crossing = Sketch {
  settings: Settings { scale: :meadow, tempo: 126, greed: 3, patience: 4 },
  places: [
    (75, 285), (230, 160), (240, 405), (420, 80), (405, 280), (425, 490), (585, 175), (595, 395),
    (765, 85), (760, 285), (790, 490), (930, 190),
  ],
  bridges: [
    (0, 1, 3, :quarter, 1),
    (1, 4, 4, :eighth, 1),
    (4, 7, 5, :eighth, 1),
    (7, 6, 7, :quarter, 1),
    (6, 8, 6, :quarter, 1),
    (8, 11, 5, :half, 1),
    (0, 2, 2, :quarter, 2),
    (1, 3, 7, :dotted_quarter, 4),
    (3, 6, 8, :eighth, 3),
    (2, 4, 3, :eighth, 3),
    (2, 5, 1, :eighth, 2),
    (5, 7, 2, :eighth, 3),
    (4, 6, 5, :dotted_quarter, 6),
    (6, 9, 5, :quarter, 4),
    (7, 9, 3, :half, 6),
    (7, 10, 0, :dotted_quarter, 3),
    (10, 9, 2, :eighth, 3),
    (9, 11, 4, :half, 2),
  ],
  goats: [
    (:melody, Goat { home: 0, pasture: 11 }),
    (:bass, Goat { home: 10, pasture: 3, plods: true }),
  ],
}

const two_ways_round = Sketch {
  settings: Settings { scale: :meadow, tempo: 96, greed: 2, patience: 4 },
  places: [(200, 280), (500, 120), (500, 440), (800, 280)],
  bridges: [
    (0, 1, 3, :quarter, 1),
    (1, 3, 5, :half, 1),
    (0, 2, 4, :half, 5),
    (2, 3, 2, :quarter, 4),
  ],
  goats: [(:melody, Goat { home: 0, pasture: 3 })],
}

const mountain_king = Sketch {
  settings: Settings { scale: :mountain, tempo: 138, greed: 3, patience: 3 },
  places: [
    (80, 470), (100, 260), (275, 365), (300, 150), (480, 265), (675, 325), (735, 115), (920, 225),
    (470, 485), (865, 455), (520, 70), (110, 70),
  ],
  bridges: [
    (0, 1, 0, :eighth, 1),
    (1, 2, 1, :eighth, 1),
    (2, 3, 2, :eighth, 1),
    (3, 4, 3, :eighth, 1),
    (4, 5, 4, :eighth, 1),
    (5, 6, 2, :eighth, 1),
    (6, 7, 4, :quarter, 1),
    (0, 2, 4, :quarter, 11),
    (1, 11, 4, :eighth, 6),
    (11, 3, 7, :eighth, 6),
    (3, 10, 6, :eighth, 8),
    (10, 6, 5, :quarter, 9),
    (2, 8, 3, :eighth, 8),
    (8, 5, 1, :eighth, 8),
    (5, 9, 3, :eighth, 5),
    (9, 7, 0, :dotted_quarter, 5),
  ],
  goats: [
    (:melody, Goat { home: 0, pasture: 7 }),
    (:bass, Goat { home: 7, pasture: 8, plods: true }),
  ],
}

const round_in_the_mist = Sketch {
  settings: Settings { scale: :mist, tempo: 84, greed: 2, patience: 2 },
  places: [
    (90, 280), (270, 95), (500, 75), (730, 95), (910, 280), (730, 465), (500, 485), (270, 465),
    (385, 280), (615, 280),
  ],
  bridges: [
    (0, 1, 5, :quarter, 1),
    (1, 2, 6, :eighth, 1),
    (2, 3, 7, :eighth, 1),
    (3, 4, 8, :half, 1),
    (4, 5, 5, :half, 2),
    (5, 6, 4, :quarter, 2),
    (6, 7, 3, :quarter, 2),
    (7, 0, 2, :quarter, 2),
    (1, 8, 8, :dotted_quarter, 2),
    (7, 8, 0, :half, 1),
    (8, 9, 7, :eighth, 1),
    (9, 3, 3, :dotted_quarter, 2),
    (9, 5, 6, :quarter, 2),
    (2, 8, 5, :quarter, 3),
    (6, 9, 2, :half, 3),
  ],
  goats: [
    (:melody, Goat { home: 1, pasture: 5 }),
    (:bass, Goat { home: 7, pasture: 3, plods: true }),
    (:harmony, Goat { home: 4, pasture: 0 }),
    (:bells, Goat { home: 2, pasture: 6, plods: true }),
  ],
}

const open_water = Sketch {
  settings: Settings {},
  places: [(120, 280), (880, 280)],
  bridges: [],
  goats: [(:melody, Goat { home: 0, pasture: 1 })],
}
