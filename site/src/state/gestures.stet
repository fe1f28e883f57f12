// Turns clicks and drags on the map into changes in the workshop.
import ../rules/fjord { Place, map_height, map_width }
import ../rules/geometry { Point }
import ../rules/islands { Island }
import ./workshop

pub table Tool | label: Str | hint: Str {
  build        | "Build"    | "Click the water for an island. Drag from an island for a bridge. Click a troll to tune it."
  move         | "Move"     | "Drag an island to move it. Its bridges keep their notes."
}

// A press on an island, which is a click until it has moved far enough to be a drag.
data Grip { pointer: Int, island: Island, start: Point, at: Point, is_drag: Bool = false }

// In the map's units, how far a click may slip, and how near an island a bridge must end to reach
// it.
const slip = 8.0
const reach = 65.0

pub var tool = Tool.build
var grip: Grip? = none

pub live is_holding = @grip is not none

// Where a bridge would end if it were let go now.
pub type Landing = island(Island) | new_island(Place) | off_the_map
pub data Draft { from: Island, at: Point, landing: Landing }

pub live draft: Draft? = if @tool == :build and @grip is some(held) and held.is_drag {
  Draft { from: held.island, at: held.at, landing: landing_at(held.at) }
} else {
  none
}

fn landing_at(point: Point) -> Landing {
  if not (0.0 <= point.x <= F64(map_width) and 0.0 <= point.y <= F64(map_height)) {
    return :off_the_map
  }

  for island, place in workshop.fjord.islands {
    if Point.at(place).distance_to(point) < reach { return :island(island) }
  }

  :new_island(place_near(point))
}

fn place_near(point: Point) -> Place {
  Place.nearest(
    point.x.round().to_int_clamped(0, map_width),
    point.y.round().to_int_clamped(0, map_height),
  )
}

// The event has to be for an element that covers the whole map, which may be drawn at any size.
fn point_of(event: PointerEvent) -> Point {
  scale = F64(map_width) / event.width
  Point { x: event.x * scale, y: event.y * scale }
}

pub fn choose_tool(chosen: Tool) {
  cancel()
  @tool = chosen
}

pub fn click_water(event: PointerEvent) {
  match @tool {
    :build => workshop.raise_island(place_near(point_of(event)))
    :move => workshop.select(none)
  }
}

// An island hears a press first, and the map then hears where that was.
var pressed: Island? = none

pub fn press_island(island: Island) { @pressed = island }

pub fn press(event: PointerEvent) {
  island = @pressed.take() else return
  if event.button != 0 or (@grip is some(held) and held.pointer != event.id) { return }
  @grip = Grip { pointer: event.id, island, start: point_of(event), at: point_of(event) }
}

pub fn drag(event: PointerEvent) {
  held = @grip else return
  at = point_of(event)
  if event.id != held.pointer or (not held.is_drag and held.start.distance_to(at) < slip) { return }
  @grip = Grip { ..held, at, is_drag: true }
  if @tool == :move { workshop.carry(held.island, place_near(at)) }
}

pub fn release(event: PointerEvent) {
  held = @grip else return
  if event.id != held.pointer { return }
  match @draft?.landing {
    some(:island(other)) if other != held.island => workshop.join(held.island, other)
    some(:new_island(place)) => workshop.join_to_new_island(held.island, place)
    some(:off_the_map) => {}
    else => workshop.select(:island(held.island))
  }

  workshop.put_down()
  @grip = none
}

pub fn cancel() {
  @grip = none
  workshop.put_back()
}

// A button that's let go in another window is never reported.
task cancel_on_leaving {
  loop {
    await Window.wait_for(["blur"])
    cancel()
  }
}
