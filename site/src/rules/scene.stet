// What's heard and shown in one step of the music. The goats' own playing and each kind of replay
// describe their step in this way, so the rest of the page needn't ask which of them it is.
import ./music { Tempo, Voice, time_per_step }
import ./phrases { Note, Phrase }

// The score has room for this many steps to the right of its playhead, and is laid out by that.
pub const steps_past_playhead = 24

// So it needs the notes of those, of the step that has just reached the playhead, and of the one
// that's about to roll in at the edge.
pub const steps_foreseen = steps_past_playhead + 2

// A note is remembered for as long as the score could show it.
pub const steps_remembered = 96

pub data Sound { note: Note, length: Duration }

// The phrases of the goats that are away from home in a step.
pub data GoatsOut { step: Int, walks: List<Phrase> }

pub data Scene {
  // The latest step to be heard.
  step: Int,
  tempo: Tempo,
  // The score's notes: the recent ones, and those that are known to be coming.
  notes: List<Note>,
  // The notes that begin in this step.
  sounds: List<Sound>,
  // The voices that may be holding a note.
  voices: List<Voice>,
  // The song has no goats to put on the map.
  goats: GoatsOut? = none,
  is_over: Bool = false,
}

// A scene that's sung by goats on the map. Each note keeps the length that it has at this tempo.
pub fn GoatsOut.scene(self, tempo: Tempo, take notes: List<Note>, new_notes: [Note]) -> Scene {
  step_time = time_per_step(tempo)
  Scene {
    step: @step,
    tempo,
    notes,
    sounds: new_notes.map(note => Sound { note, length: step_time * note.crossing.steps }),
    voices: @walks.map(phrase => phrase.voice),
    goats: self,
  }
}

pub fn GoatsOut.notes(self) -> List<Note> { @walks.flat_map(phrase => phrase.notes()) }
