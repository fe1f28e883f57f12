// Keeps the song in the browser, and makes the player's changes to it.
import storage
import widgets/toasts
import ../rules/music { Tempo, Voice }
import ../rules/sheet { Sheet }
import ../rules/song { Refusal, Song, Times, most_minutes }

// Only the area :unsent outlasts a crash.
live saved = storage.slot("song", Song(), area: :unsent)

pub live current = @saved.value

task warn_of_a_damaged_save {
  run while @saved.is_unreadable

  toasts.show("Your saved song couldn't be read, so this one is empty.", kind: :error, duration: 0s)
}

// Makes the whole of a change, or else none of it and says why. It's made to the newest saved song,
// so it keeps what another tab has done, even if this one hasn't heard of that.
fn change(make_change: pure fn(edit Song) fails Refusal) -> ignorable Bool {
  @saved.change(make_change) catch refusal {
    toasts.show(explain(refusal))
    return false
  }

  true
}

fn explain(refusal: Refusal) -> Text {
  match refusal {
    :too_long => "That would make the song longer than {most_minutes} minutes."
    :no_such_passage => "That passage was removed in another tab."
  }
}

// Returns false if it's refused.
pub fn add(passage: Sheet) -> Bool { change((edit it) => it.add(passage)) }

pub fn move(id: Int, places: Int) { change((edit it) => it.move(id, places)) }

pub fn repeat(id: Int, times: Times) { change((edit it) => it.repeat(id, times)) }

pub fn set_left_out(id: Int, voice: Voice, is_left_out: Bool) {
  change((edit it) => it.set_left_out(id, voice, is_left_out))
}

pub fn set_tempo(tempo: Tempo?) { change((edit it) => it.set_tempo(tempo)) }

pub fn remove(id: Int) { change((edit it) => it.remove(id)) }
