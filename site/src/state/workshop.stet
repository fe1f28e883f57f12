// What the player has selected or is dragging, and the changes that they can make to the fjord.
import widgets/toasts
import ../rules/fjord { Bridge, Fjord, Goat, Place, Refusal, Settings }
import ../rules/islands { Island, Span, most_islands }
import ../rules/music { Voice, time_per_step }
import ../sound/speaker { Speaker }
import ./safekeeping

pub type Piece = island(Island) | bridge(Span)

var chosen: Piece? = none

// An island that's being dragged shows at its new place, but hasn't moved until it's put down.
var carried: (Island, Place)? = none

pub live fjord = with_carried(safekeeping.fjord, @carried)

pub live selected: Piece? = match @chosen {
  some(:island(island)) if @fjord.islands.has(island) => @chosen
  some(:bridge(span)) if @fjord.bridges.has(span) => @chosen
  else => none
}

fn with_carried(take map: Fjord, held: (Island, Place)?) -> Fjord {
  if held is some((island, place)) { map.move_island(island, place) }
  map
}

// Makes the whole of a change, or else none of it and says why.
fn change(make_change: fn(edit Fjord) fails Refusal) {
  safekeeping.change(make_change) catch refusal { toasts.show(explain(refusal)) }
}

fn explain(refusal: Refusal) -> Text {
  match refusal {
    :no_room => "There's no room for an island there. Try more open water."
    :too_many_islands => "The fjord holds only {most_islands} islands."
    :goat_lives_there => "A goat's home or pasture is on that island. Move that first."
    :no_such_island => "That island has sunk."
    :same_island => "A bridge needs two islands."
  }
}

// A bridge plays its note as it's chosen.
pub fn select(piece: Piece?) {
  @chosen = piece
  if piece is some(:bridge(span)) and @fjord.bridges.get(span) is some(bridge) {
    length = time_per_step(@fjord.settings.tempo) * bridge.length.steps
    Speaker.switch_on()
    Speaker.play(:melody, @fjord.settings.scale.pitch(bridge.degree), length, 10ms)
  }
}

// The piece's panel is many presses of Tab away, so the focus goes straight there.
pub fn select_by_key(piece: Piece) {
  select(piece)
  Window.focus("inspector")
}

pub fn replace_with(other: Fjord) {
  (@chosen, @carried) = (none, none)
  safekeeping.replace_with(other)
}

pub fn raise_island(place: Place) {
  change((edit map) => @chosen = :island(map.raise_island(place)))
}

pub fn raise_island_anywhere() {
  place = @fjord.open_water() else return toasts.show("There's no open water left.")
  raise_island(place)
}

pub fn join(from: Island, to: Island) {
  change((edit map) => map.join(from, to))
  select(:bridge(Span(from, to)))
}

pub fn join_to_new_island(from: Island, place: Place) {
  var made: Piece? = none
  change((edit map) => {
    to = map.raise_island(place)
    map.join(from, to)
    made = :bridge(Span(from, to))
  })

  select(made)
}

pub fn retune(span: Span, bridge: Bridge) {
  change((edit map) => map.set_bridge(span, bridge))
  select(:bridge(span))
}

pub fn remove_selected() {
  piece = @selected else return
  match piece {
    :island(island) => change((edit map) => map.sink_island(island))
    :bridge(span) => change((edit map) => map.remove_bridge(span))
  }
}

pub fn set_goat(voice: Voice, goat: Goat) { change((edit map) => map.set_goat(voice, goat)) }

// A new goat walks from the westernmost island to the easternmost, except that the bass plods the
// other way.
pub fn add_goat(voice: Voice) {
  west_to_east = @fjord.islands.map((island, place) => (place.x, island)).sorted()
  (some((_, west)), some((_, east))) = (west_to_east.first(), west_to_east.last())
    else return toasts.show("A goat needs an island to stand on.")

  set_goat(
    voice,
    if voice == :bass {
      Goat { home: east, pasture: west, plods: true }
    } else {
      Goat { home: west, pasture: east }
    },
  )
}

pub fn remove_goat(voice: Voice) { change((edit map) => map.remove_goat(voice)) }

pub fn adjust(settings: Settings) { change((edit map) => map.settings = settings) }

pub fn carry(island: Island, place: Place) {
  if @fjord.has_room_at(place, moving: island) { @carried = (island, place) }
}

pub fn put_down() {
  (island, place) = @carried.take() else return
  change((edit map) => map.move_island(island, place))
}

pub fn put_back() { @carried = none }
