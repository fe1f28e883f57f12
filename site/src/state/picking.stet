// Turns two picked rows of the ledger into a passage of the song.
import widgets/toasts
import ../rules/music { beats_text }
import ../rules/recording { Entry }
import ../rules/sheet { Sheet, bounds_of }
import ./ledger
import ./player
import ./songbook

var picked_key: Text? = none

// The ledger's key for the first row of a passage, until the second is picked or the row is
// cleared.
pub live first_pick = if @picked_key is some(key) and ledger.entry_at(key) is not none {
  @picked_key
} else {
  none
}

// If the passage is refused, the first pick stays for another try.
pub fn pick(key: Str) {
  first_key = @first_pick else {
    @picked_key = key
    return
  }

  (some(first), some(second)) = (ledger.entry_at(first_key), ledger.entry_at(key))
    else panic("only a row of the ledger can be picked")
  if first.sitting != second.sitting {
    return toasts.show("Those rows are from different sittings. A passage has to keep to one.")
  }

  passage = Sheet.between(ledger.sitting_of(first), first.phrase, second.phrase)
  if not songbook.add(passage) { return }
  @picked_key = none

  added = "Added {beats_text(passage.steps())} beats to the song"
  if is_too_soon(first, second) {
    warning = "{added}, but goats have yet to join in. You can play on and pick it again."
    toasts.show(warning, kind: :warning, duration: 10s)
  } else {
    toasts.show("{added}.", kind: :success)
  }
}

// Whether playing on would add to the passage between these rows.
fn is_too_soon(first: Entry, second: Entry) -> Bool {
  (_, end) = bounds_of(first.phrase, second.phrase)
  ledger.is_in_present_sitting(first) and player.sends_goat_out_before(end)
}

pub fn cancel_pick() { @picked_key = none }
