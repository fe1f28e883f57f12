// The fjord that the player is working on, and the changes that they can make to it.
import json { Json }
import page
import storage
import extra/undo { History }
import widgets/toasts
import ../rules/fjord { Bridge, Fjord, Goat, Place, Refusal, Settings }
import ../rules/islands { Island, Span, most_islands }
import ../rules/music { Voice, time_per_step }
import ../rules/tunes { Tune, is_ready_made }
import ../sound/speaker { Speaker }

pub type Piece = island(Island) | bridge(Span)

// Each fjord that's opened gets the next number, which tells it from a change to the one before.
// Undo takes the number back, so it can be used twice. `replacement` is the latest replacement's
// id, which Undo leaves alone. That tells a tab of one, however many saves it has missed.
data Work is Json { fjord: Fjord, number: Int = 0, replacement: Text = "" }

// The page's first version saved a bare fjord here.
live first_save = storage.slot("fjord", Tune.morning_crossing.fjord())

// Only the area :unsent outlasts a crash. When another tab changes the fjord the history goes, or
// Undo would erase that tab's work.
live saved = storage.slot(
  "work",
  Work { fjord: @first_save.value },
  area: :unsent,
  on.outside_change: take_in_outside_change(),
)

// What a crash has taken comes back a moment after the page opens, over anything that's been saved
// since. Until then the fjord may be an old one, and its going is no replacement.
pub var is_recovered = false

// Nothing announces that moment, but a request for any file waits its turn behind it.
task await_recovery {
  _ = await Storage.get_file("work")
  @saved.read_again()
  @is_recovered = true
}

var shown = @saved.value

var history = History<Work>.new()
var chosen: Piece? = none

// The player's own fjords that were replaced in this visit, in any tab. Undo may forget them, but
// this doesn't.
pub var set_aside: List<Fjord> = []

// An island that's being dragged shows at its new place, but hasn't moved until it's put down.
var carried: (Island, Place)? = none

pub live fjord = with_carried(@saved.value.fjord, @carried)
pub live fjord_number = @saved.value.number
pub live latest_replacement = @saved.value.replacement
pub live can_undo = @history.can_undo()
pub live can_redo = @history.can_redo()

pub live selected: Piece? = match @chosen {
  some(:island(island)) if @fjord.islands.has(island) => @chosen
  some(:bridge(span)) if @fjord.bridges.has(span) => @chosen
  else => none
}

task warn_of_a_damaged_save {
  run while @saved.is_unreadable or (@saved.found is none and @first_save.is_unreadable)

  toasts.show("Your saved fjord couldn't be read, so this is another.", kind: :error, duration: 0s)
}

fn with_carried(take map: Fjord, held: (Island, Place)?) -> Fjord {
  if held is some((island, place)) { map.move_island(island, place) }
  map
}

// A frozen tab can miss another's saves. A change that was meant for its old fjord is then refused,
// or it would erase that work.
fn copy_to_change() -> Work? {
  known = copy @saved.value
  @saved.read_again()
  if @saved.value == known { return known }
  toasts.show("The fjord was changed in another tab. Here it is as it stands now.")
  none
}

// A higher number is a replacement, whether it's new or redone.
fn save(take work: Work) {
  work.replacement = if work.number > @shown.number { page.uuid() } else { @shown.replacement }
  @saved.set(work)
  show_saved()
}

fn take_in_outside_change() {
  @history.clear()
  if @is_recovered { show_saved() } else { @shown = @saved.value }
}

// Every save comes through here, whichever tab made it.
fn show_saved() {
  gone = replace(edit @shown, @saved.value)
  if gone.replacement == @shown.replacement { return }
  if not is_ready_made(gone.fjord) and not @set_aside.has(gone.fjord) {
    @set_aside.push(gone.fjord)
  }
}

// Makes the whole of a change, or else none of it and says why.
fn change(make_change: fn(edit Fjord) fails Refusal) {
  var changed = copy_to_change() else return
  @history.change(edit changed, (edit work) => make_change(edit work.fjord)) catch refusal {
    return toasts.show(explain(refusal))
  }

  save(changed)
}

pub fn undo_change() {
  var earlier = copy_to_change() else return
  if @history.undo(edit earlier) { save(earlier) }
}

pub fn redo_change() {
  var later = copy_to_change() else return
  if @history.redo(edit later) { save(later) }
}

fn explain(refusal: Refusal) -> Text {
  match refusal {
    :no_room => "There's no room for an island there. Try more open water."
    :too_many_islands => "The fjord holds only {most_islands} islands."
    :goat_lives_there => "A goat's home or pasture is on that island. Move that first."
    :no_such_island => "That island has sunk."
    :same_island => "A bridge needs two islands."
  }
}

// A bridge plays its note as it's chosen.
pub fn select(piece: Piece?) {
  @chosen = piece
  if piece is some(:bridge(span)) and @fjord.bridges.get(span) is some(bridge) {
    length = time_per_step(@fjord.settings.tempo) * bridge.length.steps
    Speaker.switch_on()
    Speaker.play(:melody, @fjord.settings.scale.pitch(bridge.degree), length, 10ms)
  }
}

// The piece's panel is many presses of Tab away, so the focus goes straight there.
pub fn select_by_key(piece: Piece) {
  select(piece)
  Window.focus("inspector")
}

pub fn replace_with(other: Fjord) {
  (@chosen, @carried) = (none, none)
  before = copy_to_change() else return
  save(Work { ..before, fjord: other, number: before.number + 1 })
  @history.record(before)
}

pub fn raise_island(place: Place) {
  change((edit map) => @chosen = :island(map.raise_island(place)))
}

pub fn raise_island_anywhere() {
  place = @fjord.open_water() else return toasts.show("There's no open water left.")
  raise_island(place)
}

pub fn join(from: Island, to: Island) {
  change((edit map) => map.join(from, to))
  select(:bridge(Span(from, to)))
}

pub fn join_to_new_island(from: Island, place: Place) {
  var made: Piece? = none
  change((edit map) => {
    to = map.raise_island(place)
    map.join(from, to)
    made = :bridge(Span(from, to))
  })

  select(made)
}

pub fn retune(span: Span, bridge: Bridge) {
  change((edit map) => map.set_bridge(span, bridge))
  select(:bridge(span))
}

pub fn remove_selected() {
  piece = @selected else return
  match piece {
    :island(island) => change((edit map) => map.sink_island(island))
    :bridge(span) => change((edit map) => map.remove_bridge(span))
  }
}

pub fn set_goat(voice: Voice, goat: Goat) { change((edit map) => map.set_goat(voice, goat)) }

// A new goat walks from the westernmost island to the easternmost, except that the bass plods the
// other way.
pub fn add_goat(voice: Voice) {
  west_to_east = @fjord.islands.map((island, place) => (place.x, island)).sorted()
  (some((_, west)), some((_, east))) = (west_to_east.first(), west_to_east.last())
    else return toasts.show("A goat needs an island to stand on.")

  set_goat(
    voice,
    if voice == :bass {
      Goat { home: east, pasture: west, plods: true }
    } else {
      Goat { home: west, pasture: east }
    },
  )
}

pub fn remove_goat(voice: Voice) { change((edit map) => map.remove_goat(voice)) }

pub fn adjust(settings: Settings) { change((edit map) => map.settings = settings) }

pub fn carry(island: Island, place: Place) {
  if @fjord.has_room_at(place, moving: island) { @carried = (island, place) }
}

pub fn put_down() {
  (island, place) = @carried.take() else return
  change((edit map) => map.move_island(island, place))
}

pub fn put_back() { @carried = none }
