// Points and outlines on the map.
import math { tau }
import ./fjord { Fjord, Place }
import ./islands { Island, Span }

pub data Point { x: F64, y: F64 }

pub fn Point.at(place: Place) -> Point { Point { x: F64(place.x), y: F64(place.y) } }

pub fn Point.toward(self, other: Point, fraction: F64) -> Point {
  Point { x: @x + (other.x - @x) * fraction, y: @y + (other.y - @y) * fraction }
}

pub fn Point.distance_to(self, other: Point) -> F64 { (other.x - @x).hypot(other.y - @y) }

pub fn Point.text(self) -> Text { "{@x.to_fixed(1)} {@y.to_fixed(1)}" }

// This is none if either island has sunk, as it may have since a phrase was played.
pub fn ends_of(map: Fjord, from: Island, to: Island) -> (Point, Point)? {
  (Point.at(try map.islands.get(from)), Point.at(try map.islands.get(to)))
}

// A sign goes in the middle of its bridge. If an island or an older sign is in the way there, as it
// is where bridges cross, it slides along to where there's most room.
pub fn sign_posts(map: Fjord) -> Map<Span, Point> {
  var posts = Map<Span, Point>(), taken = map.islands.values().map(Point.at)
  for span in map.bridges.keys() {
    (from, to) = ends_of(map, span.first, span.second) else panic("a bridge joins two islands")
    choices = [0.5, 0.4, 0.6, 0.3, 0.7, 0.22, 0.78].map(fraction => from.toward(to, fraction))
    post = choices.min_by(choice => crowding(choice, taken)) else panic("there are choices")
    posts[span] = post
    taken.push(post)
  }

  posts
}

const room_for_a_sign = 75

// How much closer the nearest neighbor is than it should be.
fn crowding(point: Point, neighbors: [Point]) -> Int {
  var gap = room_for_a_sign
  for other in neighbors { gap = point.distance_to(other).to_int_clamped(0, gap) }
  room_for_a_sign - gap
}

// An SVG path round a wobbly oval, which is different for each island.
pub fn coastline(island: Island) -> Text {
  count = 9
  corners = List.filled_by(count, i => {
    angle = tau * F64(i) / F64(count)
    reach = 1.0 + 0.13 * F64(island * 17 + i * i * 5).sin()
    Point { x: 46.0 * reach * angle.cos(), y: 32.0 * reach * angle.sin() }
  })

  var path = "M{corners[count - 1].toward(corners[0], 0.5).text()}"
  for i, corner in corners {
    path.add("Q{corner.text()} {corner.toward(corners[(i + 1) % count], 0.5).text()}")
  }

  path
}
