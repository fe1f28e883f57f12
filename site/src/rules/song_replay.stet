// Plays passages of the song again, one step at a time.
import ./music { Tempo, Voice }
import ./phrases { Note }
import ./scene { Scene, Sound, steps_foreseen, steps_remembered }
import ./sheet { Sheet }
import ./song { Passage, written_out }

// `owners` has the id of each step's passage. `step` is the latest to have been played.
pub type SongReplay { sheet: Sheet, owners: List<Int>, step: Int = -1 }

// There has to be at least one passage.
pub fn SongReplay.new(passages: [Passage], tempo: Tempo?) -> SongReplay {
  owners = passages.flat_map(it => List.filled(it.times * it.sheet.steps(), it.id))
  SongReplay { sheet: written_out(passages, tempo), owners }
}

pub fn SongReplay.advance(edit self) { @step += 1 }

pub fn SongReplay.scene(self) -> Scene {
  new_notes = @notes_between(@step, @step + 1)
  Scene {
    step: @step,
    // Before the first step and after the last, the tempo is theirs.
    tempo: @sheet.tempos[@step.clamp(0, @sheet.steps() - 1)],
    notes: @notes_between(@step - steps_remembered, @step + steps_foreseen),
    sounds: new_notes.map(note => Sound { note, length: @sheet.length_of(note.crossing) }),
    voices: Voice.all,
    is_over: @step >= @sheet.steps(),
  }
}

pub fn SongReplay.passage_id(self) -> Int? { @owners.get(@step) }

// The notes that begin from one step up to another.
fn SongReplay.notes_between(self, first: Int, end: Int) -> List<Note> {
  Voice.all.flat_map(
    voice => @sheet.part(voice)
      .filter(crossing => first <= crossing.start < end)
      .map(crossing => Note { voice, crossing, opens: none })
  )
}
