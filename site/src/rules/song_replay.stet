// Plays passages of the song again, one step at a time.
import ./music { Tempo, Voice }
import ./phrases { Note }
import ./sheet { Sheet }
import ./song { Passage, written_out }

// `owners` has the id of each step's passage. `step` is the latest to have been played.
pub type SongReplay { sheet: Sheet, owners: List<Int>, pub readonly step: Int = -1 }

// There has to be at least one passage.
pub fn SongReplay.new(passages: [Passage], tempo: Tempo?) -> SongReplay {
  owners = passages.flat_map(it => List.filled(it.times * it.sheet.steps(), it.id))
  SongReplay { sheet: written_out(passages, tempo), owners }
}

pub fn SongReplay.advance(edit self) { @step += 1 }

pub fn SongReplay.is_over(self) -> Bool { @step >= @sheet.steps() }

pub fn SongReplay.passage_id(self) -> Int? { @owners.get(@step) }

// Before the first step and after the last, the tempo is theirs.
pub fn SongReplay.tempo(self) -> Tempo { @sheet.tempos[@step.clamp(0, @sheet.steps() - 1)] }

// The notes that begin from one step up to another.
pub fn SongReplay.notes_between(self, first: Int, end: Int) -> List<Note> {
  Voice.all.flat_map(
    voice => @sheet.part(voice)
      .filter(crossing => first <= crossing.start < end)
      .map(crossing => Note { voice, crossing, opens: none })
  )
}

pub fn SongReplay.length_of(self, note: Note) -> Duration { @sheet.length_of(note.crossing) }
