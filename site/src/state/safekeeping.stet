// Keeps the player's fjord safe. There are four ways to lose one, and each has its guard here.
//
// - The browser is closed or killed. Every change is saved at once, where a crash spares it.
// - This tab writes over another's work. `copy_to_change` refuses, and Undo's history is dropped.
// - The player makes a mistake. Every change is a step to undo.
// - Another fjord takes its place, in any tab. `take_up` sets it aside.
import page
import storage
import extra/undo { History }
import widgets/toasts
import ../rules/fjord { Fjord, Refusal }
import ../rules/tunes { Tune, is_ready_made }
import ../rules/work { Work }

// The page's first version saved a bare fjord here, which stands in until `slot` is first saved.
live first_version_slot =
  storage.slot("fjord", Tune.morning_crossing.fjord(), on.outside_change: follow_first_version())

// Only the area :unsent outlasts a crash.
live slot = storage.slot(
  "work",
  Work(@first_version_slot.value),
  area: :unsent,
  on.outside_change: take_in_outside_change(),
)

// The page shows this, and never the slot, so a fjord can go only by way of `take_up`.
var current = @slot.value
var history = History<Work>.new()

pub live fjord = @current.fjord
pub live can_undo = @history.can_undo()
pub live can_redo = @history.can_redo()

// How often another fjord has taken the place of the one that this tab was showing.
pub var successions = 0

// The player's own fjords that were replaced in this visit, in any tab. Undo may forget them, but
// this doesn't.
pub var set_aside: List<Fjord> = []

// What a crash has taken comes back a moment after the page opens, as an outside change, over
// anything that's been saved since. So a link has to wait for this.
pub var is_recovered = false

// Nothing announces that moment, but a request for any file waits its turn behind it. That was
// observed, and Stet's docs don't promise it. site/test/crash_link*.py fail if it changes.
task await_recovery {
  _ = await Storage.get_file("work")
  @slot.read_again()
  @is_recovered = true
}

task warn_of_a_damaged_save {
  run while @slot.is_unreadable or (@slot.found is none and @first_version_slot.is_unreadable)

  toasts.show("Your saved fjord couldn't be read, so this is another.", kind: :error, duration: 0s)
}

// Makes the whole of a change, or else none of it.
pub fn change(make_change: fn(edit Fjord) fails Refusal) {
  var changed = copy_to_change() else return
  @history.change(edit changed, (edit it) => make_change(edit it.fjord))
  save(changed)
}

pub fn replace_with(other: Fjord) {
  before = copy_to_change() else return
  save(before.replaced_by(other))
  @history.record(before)
}

pub fn undo_change() {
  var earlier = copy_to_change() else return
  if @history.undo(edit earlier) { save(earlier) }
}

pub fn redo_change() {
  var later = copy_to_change() else return
  if @history.redo(edit later) { save(later) }
}

// A frozen tab can miss another's saves. A change that was meant for its old fjord is then refused,
// or it would erase that work.
fn copy_to_change() -> Work? {
  known = copy @current
  @slot.read_again()
  if @slot.value == known { return known }
  toasts.show("The fjord was changed in another tab. Here it is as it stands now.")
  none
}

fn save(take next: Work) {
  next.follow(@current, page.uuid())
  @slot.set(next)
  take_up(next)
}

// The history goes, or Undo would erase the other tab's work.
fn take_in_outside_change() {
  @history.clear()

  // Until recovery is over, what goes is only an old save that a crash had left behind.
  take_up(@slot.value, keeps_replaced: @is_recovered)
}

// A tab of the page's first version may still be open.
fn follow_first_version() { take_up(@slot.value) }

// Every save comes through here, whichever tab made it.
fn take_up(take next: Work, keeps_replaced: Bool = true) {
  succession = next.succession_from(@current)
  if succession != :same_fjord { @successions += 1 }
  if succession == :replaced and keeps_replaced { put_aside(@current.fjord) }
  @current = next
}

fn put_aside(gone: Fjord) {
  if not is_ready_made(gone) and not @set_aside.has(gone) { @set_aside.push(gone) }
}
