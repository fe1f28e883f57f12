// An island on the map.
import ../rules/fjord { Place }
import ../rules/islands { Island, name_of }
import ../rules/music { Voice }
import ../state/workshop
import ./figures { Fir, Flag, Hut }
import ./geometry { coastline }

type Landmark = hut(Voice) | flag(Voice) | fir

// Firs grow wherever no goat has a home or a pasture.
fn landmarks_on(island: Island) -> List<Landmark> {
  var found = List<Landmark>()
  for voice, goat in workshop.fjord.goats {
    if goat.home == island { found.push(:hut(voice)) }
    if goat.pasture == island { found.push(:flag(voice)) }
  }

  if found.is_empty() { List.filled(1 + island % 3, Landmark.fir) } else { found }
}

pub view IslandPiece(island: Island, place: Place) {
  live coast = coastline(island)
  live landmarks = landmarks_on(island)

  <g class="island" transform="translate({place.x} {place.y})">
    <path class="shallows" d={@coast} transform="translate(0 5) scale(1.25 1.35)"/>
    <path class="cliff" d={@coast} transform="translate(0 8)"/>
    <path class="grass" d={@coast}/>
    for i, landmark in @landmarks key i {
      <g transform="translate({(2 * i + 1 - @landmarks.size) * 30 / max(@landmarks.size, 3)} {i % 2 * 4 - 9})">
        match landmark {
          :hut(voice) => <g class="voice-{voice.name}"><Hut/></g>
          :flag(voice) => <g class="voice-{voice.name}"><Flag/></g>
          :fir => <Fir/>
        }
      </g>
    }
    <text y="16">{name_of(island)}</text>
  </g>
}
