// Plays phrases of the ledger again, one step at a time.
import ./music { Tempo, Voice, grazing_steps }
import ./phrases { Note, Phrase }
import ./recording { Entry, without_overlaps }
import ./scene { GoatsOut, Scene, steps_remembered }

// Some entries of one sitting, in order, and the steps that they've been played from and to.
pub type LedgerReplay { pub readonly entries: List<Entry>, first_step: Int, step: Int }
  where entries.size > 0

pub fn LedgerReplay.new(take entries: List<Entry>, first_step: Int) -> LedgerReplay {
  LedgerReplay { entries: without_overlaps(entries), first_step, step: first_step - 1 }
}

pub fn LedgerReplay.advance(edit self) { @step += 1 }

pub fn LedgerReplay.scene(self) -> Scene {
  goats = GoatsOut { step: @step, walks: @walks() }
  var scene = goats.scene(@tempo(), @recent_notes(), @new_among(goats.notes()))
  scene.is_over = @entries.all(entry => @step >= entry.phrase.end() + grazing_steps)
  scene
}

// The phrases of the goats that were away from home at this step.
fn LedgerReplay.walks(self) -> List<Phrase> {
  Voice.all.filter_map(voice => {
    latest = try @entries.last_where(
      entry => entry.phrase.voice == voice and entry.phrase.start() <= @step
    )
    if @step < latest.phrase.end() + grazing_steps { some(copy latest.phrase) } else { none }
  })
}

// The notes to sound in this step. In the first, that includes the rest of any that's being held.
fn LedgerReplay.new_among(self, notes: [Note]) -> List<Note> {
  notes.filter_map(note => {
    crossing = try note.crossing.remainder_at(@first_step)
    if crossing.start == @step { some(Note { ..note, crossing }) } else { none }
  })
}

// The notes of the phrases that have begun, and are still remembered.
fn LedgerReplay.recent_notes(self) -> List<Note> {
  @entries
    .filter(
      entry => entry.phrase.start() <= @step and entry.phrase.end() > @step - steps_remembered
    )
    .flat_map(entry => entry.phrase.notes())
}

// The tempo at which the latest phrase began.
fn LedgerReplay.tempo(self) -> Tempo {
  claim every i, entry in @entries {
    if entry.phrase.start() <= @step
        and (every later in i + 1..@entries.size { @entries[later].phrase.start() > @step }) {
      result == entry.tempo
    }
  }

  @entries.last_where(entry => entry.phrase.start() <= @step)?.tempo else @entries[0].tempo
}
