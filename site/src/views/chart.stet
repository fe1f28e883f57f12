// The map of the fjord.
import browser
import ../rules/fjord { Place, map_height, map_width }
import ../rules/geometry { Point, sign_posts }
import ../state/gestures { Draft }
import ../state/player
import ../state/workshop
import ./bridge { Deck, TollSign, Troll }
import ./herd { Herd, Trails }
import ./island { IslandPiece }

pub view Chart() {
  // This matters only on a phone, where the whole map is too small to build on.
  var is_magnified = false
  live posts = sign_posts(workshop.fjord)

  <div class="frame" class.magnified={@is_magnified} on.mount={hold_still_while_dragging(element)}>
    <svg
      id="map"
      viewBox="0 0 {map_width} {map_height}"
      role="group"
      aria-label="Map of the fjord"
      class="tool-{gestures.tool.name}"
      on.pointerdown={gestures.press(event)}
      on.pointermove={gestures.drag(event)}
      on.pointerup={gestures.release(event)}
      on.pointercancel={gestures.cancel()}
    >
      <path class="waves" d={waves}/>
      <rect
        class="water"
        role="presentation"
        width={map_width}
        height={map_height}
        on.click={gestures.click_water(event)}
      />
      for span in workshop.fjord.bridges.keys() key span.label() { <Deck span={span}/> }
      <Trails/>
      for id, place in workshop.fjord.islands key id { <IslandPiece island={id} place={place}/> }
      for span, built in workshop.fjord.bridges key span.label() {
        toll = player.prices.get(span) else continue
        post = @posts.get(span) else continue
        <Troll markup={toll - built.starting_toll} at={post}/>
      }
      <Herd/>
      for span, built in workshop.fjord.bridges key span.label() {
        toll = player.prices.get(span) else continue
        post = @posts.get(span) else continue
        <TollSign span={span} bridge={built} toll={toll} at={post}/>
      }
      if gestures.draft is some(draft) { <DraftBridge draft={draft}/> }
    </svg>
  </div>
  <button class="magnify small" on.click={@is_magnified = not @is_magnified}>
    if @is_magnified { "Show the whole map" } else { "Magnify the map" }
  </button>
}

// A finger on the water scrolls the map, and one on an island mustn't. The `touch-action` style
// can't say so, since browsers ignore it inside an <svg>. This also keeps a tap on an island from
// clicking a button in the panel that opens under the finger.
fn hold_still_while_dragging(frame: HTMLElement) {
  frame.on_touchstart(event => if gestures.is_holding { event.prevent_default() }, passive: false)
}

// The outline of a bridge that's being drawn, with a ring where it would land.
view DraftBridge(draft: Draft) {
  from = Point.at(workshop.fjord.islands.get(draft.from) else return)
  shore: Place? = match draft.landing {
    :island(other) if other != draft.from => workshop.fjord.islands.get(other)
    :new_island(place) if workshop.fjord.has_room_at(place) => place
    else => none
  }

  to = shore.map(Point.at) else draft.at

  <g class="draft" class.possible={shore is not none}>
    <path d="M{from.text()} {to.text()}"/>
    if shore is not none { <ellipse cx={to.x} cy={to.y} rx="52" ry="40"/> }
  </g>
}

// Strides that don't divide the map scatter the waves over it.
const waves: Text = List
  .filled_by(60, i => "M{i * 383 % map_width} {i * i * 71 % map_height}q5 5 10 0q5 5 10 0")
  .join("")
