// An island on the map.
import ../rules/fjord { Place }
import ../rules/geometry { coastline }
import ../rules/islands { Island, name_of }
import ../rules/music { Voice }
import ../state/gestures
import ../state/workshop
import ./figures { Fir, Flag, Hut }

type Landmark = hut(Voice) | flag(Voice) | fir

// Firs grow wherever no goat has a home or a pasture.
fn landmarks_on(island: Island) -> List<Landmark> {
  var found = List<Landmark>()
  for voice, goat in workshop.fjord.goats {
    if goat.home == island { found.push(:hut(voice)) }
    if goat.pasture == island { found.push(:flag(voice)) }
  }

  if found.is_empty() { List.filled(1 + island % 3, Landmark.fir) } else { found }
}

pub view IslandPiece(island: Island, place: Place) {
  live coast = coastline(island)
  live landmarks = landmarks_on(island)

  fn nudge(right: Int, down: Int) {
    workshop.carry(island, Place.nearest(place.x + 20 * right, place.y + 20 * down))
    workshop.put_down()
  }

  fn press_key(event: KeyEvent) {
    match event.key {
      "Enter" => workshop.select_by_key(:island(island))
      "ArrowLeft" => nudge(-1, 0)
      "ArrowRight" => nudge(1, 0)
      "ArrowUp" => nudge(0, -1)
      "ArrowDown" => nudge(0, 1)
      else => return
    }

    event.prevent_default()
  }

  <g
    class="island"
    transform="translate({place.x} {place.y})"
    class.selected={workshop.selected == :island(island)}
    role="button"
    tabindex="0"
    aria-label={name_of(island)}
    on.pointerdown={gestures.press_island(island)}
    on.keydown={press_key(event)}
  >
    <path class="shallows" d={@coast} transform="translate(0 5) scale(1.25 1.35)"/>
    <path class="cliff" d={@coast} transform="translate(0 8)"/>
    <path class="grass" d={@coast}/>
    for i, landmark in @landmarks key i {
      // Huts and flags stand back and to the left, where a goat won't hide them.
      (x, y) = if landmark == :fir { (0, -7) } else { (-17, -14) }
      spread = (2 * i + 1 - @landmarks.size) * 30 / max(@landmarks.size, 3)
      <g transform="translate({x + spread} {y + i % 2 * 4})">
        match landmark {
          :hut(voice) => <g class="voice-{voice.name}"><Hut/></g>
          :flag(voice) => <g class="voice-{voice.name}"><Flag/></g>
          :fir => <Fir/>
        }
      </g>
    }
    <text y="19">{name_of(island)}</text>
  </g>
}
