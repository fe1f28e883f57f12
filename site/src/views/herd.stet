// The goats on the map, and the trails that show their routes.
import ../rules/fjord { Goat }
import ../rules/geometry { Point, ends_of }
import ../rules/islands { Island }
import ../rules/music { Voice }
import ../rules/phrases { Phrase }
import ../state/player
import ../state/workshop
import ./figures { GoatFigure }

// Each goat keeps a little to one side, so that none hides another.
table lane(voice: Voice) -> F64 {
  :melody  => 0.5
  :bass    => -0.5
  :harmony => -1.5
  :bells   => 1.5
}

// A replay has the map to itself.
fn is_at_home(voice: Voice) -> Bool {
  not player.is_replaying_ledger and not player.goats_away.has(voice)
}

// A replay whose bridges have gone is heard but not seen, since a goat can't walk on water.
live seen_walks =
  player.walks.filter(phrase => not player.is_replaying_ledger or still_stands(phrase))

fn still_stands(phrase: Phrase) -> Bool {
  phrase.crossings.all(crossing => workshop.fjord.bridges.has(crossing.span()))
}

// While the music is paused, a dotted trail shows the way that a goat at home looks set to take.
pub view Trails() {
  for phrase in @seen_walks key phrase.voice {
    <Trail voice={phrase.voice} stops={phrase.stops()}/>
  }
  if player.is_playing { return }
  for voice, goat in workshop.fjord.goats key voice {
    if is_at_home(voice) and player.planned_route(voice, goat) is some(stops) {
      <Trail voice={voice} stops={stops} is_planned={true}/>
    }
  }
}

view Trail(voice: Voice, stops: [Island], is_planned: Bool = false) {
  points =
    stops.filter_map(stop => workshop.fjord.islands.get(stop).map(place => "{place.x},{place.y}"))

  <g transform="translate({lane(voice) * 4.0} {lane(voice) * 10.0})">
    if not is_planned {
      <polyline class="glow voice-{voice.name}" points={points.join(" ")}/>
    }
    <polyline
      class="trail voice-{voice.name}"
      class.planned={is_planned}
      points={points.join(" ")}
    />
  </g>
}

pub view Herd() {
  for voice, goat in workshop.fjord.goats key voice {
    if is_at_home(voice) { <GoatAtHome voice={voice} goat={goat}/> }
  }
  for phrase in @seen_walks key phrase.voice { <GoatAway phrase={phrase} step={player.map_step}/> }
}

view GoatAtHome(voice: Voice, goat: Goat) {
  (home, pasture) = ends_of(workshop.fjord, goat.home, goat.pasture) else return

  <Standing
    voice={voice}
    at={home}
    faces_left={pasture.x < home.x}
    pose={if player.is_stranded(goat) { :stranded } else { :ready }}
  />
}

view GoatAway(phrase: Phrase, step: Int) {
  crossing = phrase.crossing_at(step) else phrase.last()
  (from, to) = ends_of(workshop.fjord, crossing.from, crossing.to) else return

  if crossing.is_under_way(step) {
    if not player.is_muted(phrase.voice) {
      <ellipse
        key={crossing.start}
        class="ripple voice-{phrase.voice.name}"
        cx={from.x}
        cy={from.y}
        style.--steps={crossing.steps}
        rx="50"
        ry="37"
      />
    }

    // The goat is drawn where this step ends, and its style has it hop there from a stride back.
    stride = 1.0 / F64(crossing.steps)
    <g
      class="stride"
      key={step}
      style.--back-x="{(from.x - to.x) * stride}px"
      style.--back-y="{(from.y - to.y) * stride}px"
    >
      <Standing
        voice={phrase.voice}
        at={from.toward(to, F64(step + 1 - crossing.start) * stride)}
        faces_left={to.x < from.x}
        pose={:hopping}
      />
    </g>
  } else {
    <Standing voice={phrase.voice} at={to} faces_left={to.x < from.x} pose={:grazing}/>
  }
}

type Pose = ready | stranded | hopping | grazing

view Standing(voice: Voice, at: Point, faces_left: Bool, pose: Pose) {
  <g class="goat voice-{voice.name} {pose.name}" transform="translate({at.text()})">
    <g transform="translate({10.0 + lane(voice) * 12.0} {3.0 + lane(voice) * 3.0})">
      <g class="body" class.faces-left={faces_left}><GoatFigure/></g>
      if pose == :stranded {
        <circle class="thought" cx="-4" cy="-54" r="11"/>
        <text x="-4" y="-49">"?"</text>
      }
    </g>
  </g>
}
