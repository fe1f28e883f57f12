// Keeps the song in the browser, and makes the player's changes to it.
import storage
import widgets/toasts
import ../rules/music { Tempo, Voice, beats_text }
import ../rules/sheet { Sheet, bounds_of }
import ../rules/song { Refusal, Song, Times, most_minutes }
import ./ledger
import ./player

// Only the area :unsent outlasts a crash.
live saved = storage.slot("song", Song(), area: :unsent)

pub live current = @saved.value

task warn_of_a_damaged_save {
  run while @saved.is_unreadable

  toasts.show("Your saved song couldn't be read, so this one is empty.", kind: :error, duration: 0s)
}

// Makes the whole of a change, or else none of it and says why. It's made to the newest saved song,
// so it keeps what another tab has done, even if this one hasn't heard of that.
fn change(make_change: pure fn(edit Song) fails Refusal) -> ignorable Bool {
  @saved.change(make_change) catch refusal {
    toasts.show(explain(refusal))
    return false
  }

  true
}

fn explain(refusal: Refusal) -> Text {
  match refusal {
    :too_long => "That would make the song longer than {most_minutes} minutes."
    :no_such_passage => "That passage was removed in another tab."
  }
}

var picked_key: Text? = none

// The ledger's key for the first row of a passage, until the second is picked or the row is
// cleared.
pub live first_pick = if @picked_key is some(key) and ledger.entry_at(key) is not none {
  @picked_key
} else {
  none
}

// If the passage is refused, the first pick stays for another try.
pub fn pick(key: Str) {
  first_key = @first_pick else {
    @picked_key = key
    return
  }

  (some(first), some(second)) = (ledger.entry_at(first_key), ledger.entry_at(key))
    else panic("only a row of the ledger can be picked")
  if first.sitting != second.sitting {
    return toasts.show("Those rows are from different sittings. A passage has to keep to one.")
  }

  passage = Sheet.between(ledger.sitting_of(first), first.phrase, second.phrase)
  if not change((edit it) => it.add(passage)) { return }
  @picked_key = none

  added = "Added {beats_text(passage.steps())} beats to the song"
  (_, end) = bounds_of(first.phrase, second.phrase)
  if ledger.is_in_present_sitting(first) and player.sends_goat_out_before(end) {
    warning = "{added}, but goats have yet to join in. You can play on and pick it again."
    toasts.show(warning, kind: :warning, duration: 10s)
  } else {
    toasts.show("{added}.", kind: :success)
  }
}

pub fn cancel_pick() { @picked_key = none }

pub fn move(id: Int, places: Int) { change((edit it) => it.move(id, places)) }

pub fn repeat(id: Int, times: Times) { change((edit it) => it.repeat(id, times)) }

pub fn set_left_out(id: Int, voice: Voice, is_left_out: Bool) {
  change((edit it) => it.set_left_out(id, voice, is_left_out))
}

pub fn set_tempo(tempo: Tempo?) { change((edit it) => it.set_tempo(tempo)) }

pub fn remove(id: Int) { change((edit it) => it.remove(id)) }
