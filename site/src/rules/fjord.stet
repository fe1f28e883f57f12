// A fjord is all that the player composes: its islands, bridges and goats, and how they're played.
import json { Json }
import ./islands { Island, Span, most_islands }
import ./music { Degree, Length, Scale, Tempo, Voice, degree_count }

pub const map_width = 1000
pub const map_height = 560

// Islands stay this far from the edge of the map, and this far apart, to leave room for a troll.
const margin = 60
const least_gap = 130

pub data Place { x: Int, y: Int }
  where margin <= x <= map_width - margin and margin <= y <= map_height - margin

pub fn Place.nearest(x: Int, y: Int) -> Place {
  Place { x: x.clamp(margin, map_width - margin), y: y.clamp(margin, map_height - margin) }
}

fn Place.is_near(self, other: Place) -> Bool {
  (across, down) = (@x - other.x, @y - other.y)
  across * across + down * down < least_gap * least_gap
}

pub const dearest_start = 20

pub type StartingToll = Int where 1 <= it <= dearest_start
pub data Bridge { degree: Degree, length: Length = :quarter, starting_toll: StartingToll = 1 }

// A goat that plods takes twice as long over each bridge.
pub data Goat { home: Island, pasture: Island, plods: Bool = false, is_muted: Bool = false }

pub const least_greed = 1
pub const most_greed = 9

// The coins that a troll adds after each crossing.
pub type Greed = Int where least_greed <= it <= most_greed

pub const least_patience = 2
pub const most_patience = 16

// The beats that a troll waits for a goat before lowering the toll.
pub type Patience = Int where least_patience <= it <= most_patience

pub data Settings {
  scale: Scale = :meadow,
  tempo: Tempo = 112,
  greed: Greed = 3,
  patience: Patience = 4,
}

pub type Refusal = no_room | too_many_islands | goat_lives_there | no_such_island | same_island

pub type Fjord {
  pub readonly islands: Map<Island, Place> = Map(),
  pub readonly bridges: Map<Span, Bridge> = Map(),
  pub readonly goats: Map<Voice, Goat> = Map(),
  pub settings: Settings = Settings {},
}
  // Every bridge joins two islands, and no goat's home or pasture is under water.
  claim every span, _ in @bridges {
    span.first != span.second and @islands.has(span.first) and @islands.has(span.second)
  }
  claim every _, goat in @goats { @islands.has(goat.home) and @islands.has(goat.pasture) }

pub Fjord is Json

pub fn Fjord.new(settings: Settings = Settings {}) -> Fjord { Fjord { settings } }

// An island that's being moved isn't in its own way.
pub fn Fjord.has_room_at(self, place: Place, moving: Island? = none) -> Bool {
  @islands.all((island, other) => island == moving or not place.is_near(other))
}

// Finds open water, for someone who adds an island without pointing at the map.
pub fn Fjord.open_water(self) -> Place? {
  claim if result is some(place) { @has_room_at(place) }
  claim if result is none {
    every place: Place { not @has_room_at(place) }
  }

  for y in margin..=map_height - margin {
    invariant every place: Place {
      if place.y < y { not @has_room_at(place) }
    }

    for x in margin..=map_width - margin {
      invariant every place: Place {
        if place.y == y and place.x < x { not @has_room_at(place) }
      }

      if @has_room_at(Place { x, y }) { return Place { x, y } }
    }
  }

  none
}

// The new island gets the first name that's free.
pub fn Fjord.raise_island(edit self, place: Place) -> Island {
  claim if fails {
    identical(self, old self)
  } else {
    not (old @islands).has(result) and @islands.get(result) == place
  }

  claim identical(self, Fjord { ..old self, islands: @islands })
  claim every island, kept in old @islands { @islands.get(island) == kept }

  if not @has_room_at(place) { fail Refusal.no_room }
  for island in 0..most_islands {
    if not @islands.has(island) {
      @islands[island] = place
      return island
    }
  }

  fail Refusal.too_many_islands
}

// If there's no room at the new place, the island stays where it is.
pub fn Fjord.move_island(edit self, island: Island, place: Place) {
  if @islands.has(island) and @has_room_at(place, moving: island) { @islands[island] = place }
}

pub fn Fjord.is_lived_on(self, island: Island) -> Bool {
  @goats.any((_, goat) => goat.home == island or goat.pasture == island)
}

// The island's bridges go down with it.
pub fn Fjord.sink_island(edit self, island: Island) {
  claim fails == old @is_lived_on(island)
  claim if fails { identical(self, old self) } else { not @islands.has(island) }
  claim identical(self, Fjord { ..old self, islands: @islands, bridges: @bridges })
  claim every other, kept in old @islands { other == island or @islands.get(other) == kept }
  claim every span, kept in old @bridges {
    span.first == island or span.second == island or @bridges.get(span) == kept
  }

  if @is_lived_on(island) { fail Refusal.goat_lives_there }
  @bridges.retain((span, _) => not span.touches(island))
  @islands.retain((other, _) => other != island)
}

// Builds a bridge, or replaces the one that's there.
pub fn Fjord.set_bridge(edit self, span: Span, bridge: Bridge) {
  claim succeeds
    == (span.first != span.second and @islands.has(span.first) and @islands.has(span.second))
  claim if fails { identical(self, old self) } else { @bridges.get(span) == bridge }
  claim identical(self, Fjord { ..old self, bridges: @bridges })
  claim every other, kept in old @bridges { other == span or @bridges.get(other) == kept }

  if span.first == span.second { fail Refusal.same_island }
  if not @islands.has(span.first) or not @islands.has(span.second) { fail Refusal.no_such_island }
  @bridges[span] = bridge
}

// A new bridge sounds as it looks: higher up the map is a higher note, and longer is a longer one.
pub fn Fjord.join(edit self, from: Island, to: Island) {
  if @bridges.has(Span(from, to)) { return }
  (some(a), some(b)) = (@islands.get(from), @islands.get(to)) else fail Refusal.no_such_island
  height = map_height - margin - (a.y + b.y) / 2
  degree = height * degree_count / (map_height - 2 * margin + 1)
  length = length_across(max((a.x - b.x).abs(), (a.y - b.y).abs()))
  @set_bridge(Span(from, to), Bridge { degree, length })
}

table length_across(distance: Int) -> Length {
  0..=169   => :eighth
  170..=299 => :quarter
  else      => :half
}

pub fn Fjord.remove_bridge(edit self, span: Span) {
  claim not @bridges.has(span)
  claim identical(self, Fjord { ..old self, bridges: @bridges })
  claim every other, kept in old @bridges { other == span or @bridges.get(other) == kept }

  @bridges.retain((other, _) => other != span)
}

// Adds a goat, or replaces the one that has this voice.
pub fn Fjord.set_goat(edit self, voice: Voice, goat: Goat) {
  if not @islands.has(goat.home) or not @islands.has(goat.pasture) { fail Refusal.no_such_island }
  @goats[voice] = goat
}

pub fn Fjord.remove_goat(edit self, voice: Voice) { @goats.retain((other, _) => other != voice) }
