// The map of the fjord.
import ../rules/fjord { map_height, map_width }
import ../state/player
import ../state/workshop
import ./bridge { Deck, TollSign }
import ./herd { Goats, Trails }
import ./island { IslandPiece }

pub view Chart() {
  <div class="frame">
    <svg id="map" viewBox="0 0 {map_width} {map_height}" role="group" aria-label="Map of the fjord">
      <path class="waves" d={waves}/>
      for span in workshop.fjord.bridges.keys() key span.label() { <Deck span={span}/> }
      <Trails/>
      for id, place in workshop.fjord.islands key id { <IslandPiece island={id} place={place}/> }
      for span, built in workshop.fjord.bridges key span.label() {
        toll = player.prices.get(span) else continue
        <TollSign span={span} bridge={built} toll={toll}/>
      }
      <Goats/>
    </svg>
  </div>
}

// Strides that don't divide the map scatter the waves over it.
const waves: Text = List
  .filled_by(60, i => "M{i * 383 % map_width} {i * i * 71 % map_height}q5 5 10 0q5 5 10 0")
  .join("")
