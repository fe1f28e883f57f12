// A piano roll, which shows what has just been played and what the goats have set out to play.
import ../rules/music { Pitch, Voice, steps_per_bar }
import ../rules/phrases { Note }
import ../rules/scene { steps_past_playhead }
import ../state/player

const width = 1000
const height = 140
const step_width = 10
const playhead_x = width - steps_past_playhead * step_width

fn y_of(pitch: Pitch) -> Int { 200 - 2 * pitch }

pub view Score() {
  // There's room to title only one goat's phrases.
  live lead = Voice.all.first_where(voice => player.notes.any(note => note.voice == voice))

  <svg
    class="score"
    viewBox="0 0 {width} {height}"
    preserveAspectRatio="xMaxYMid slice"
    role="img"
    aria-label="The latest notes"
  >
    <g class="roll" style.translate="{playhead_x - (player.step + 1) * step_width}px">
      this_bar = player.step / steps_per_bar
      for bar in this_bar - 10..this_bar + 5 {
        <path class="bar" d="M{bar * steps_per_bar * step_width} 0v{height}"/>
      }
      for note in player.notes key "{note.voice.name} {note.crossing.start}" {
        <NoteBar note={note} is_titled={note.voice == @lead}/>
      }
    </g>
    <path class="playhead" d="M{playhead_x} 0v{height}"/>
    if player.notes.is_empty() {
      <text class="prompt" x={playhead_x + 14} y="75">
        if player.is_paused { "Press Play to hear the goats." } else { "No goat is singing." }
      </text>
    }
  </svg>
}

view NoteBar(note: Note, is_titled: Bool) {
  x = note.crossing.start * step_width

  <rect
    class="note voice-{note.voice.name}"
    class.ahead={note.crossing.start > player.step}
    class.sounding={note.crossing.is_under_way(player.step)}
    class.silenced={player.is_muted(note.voice)}
    x={x}
    y={y_of(note.crossing.pitch) - 3}
    width={note.crossing.steps * step_width - 1}
    height="6"
    rx="3"
  />
  if is_titled and note.opens is some(variation) {
    <text class="title" class.theme={variation == 0} x={x + 4} y="17">
      if variation == 0 { "Theme" } else { "Var. {variation}" }
    </text>
  }
}
