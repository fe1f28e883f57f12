// Keeps every phrase in the browser, from one visit to the next.
import storage
import ../rules/music { Tempo, Voice }
import ../rules/phrases { Phrase }
import ../rules/recording { Entry, heard_from }

live book = storage.records<Entry>("ledger")

// This is none until a sitting's first phrase.
var sitting: Int? = none

// The ledger grows by thousands of entries an hour, so only their keys are put in order.
pub live keys = @book.all.keys().sorted()

pub fn entry_at(key: Str) -> Entry? { @book.all.get(key) }

pub fn voice_at(key: Str) -> Voice? { @book.all.get(key)?.phrase.voice }

pub fn enter(phrase: Phrase, tempo: Tempo) {
  number = @sitting else next_sitting()
  @sitting = number
  entry = Entry { sitting: number, tempo, phrase }
  @book.set(entry.key(), entry)
}

// The time keeps two tabs' sittings apart, and the ledger keeps them in order if the clock goes
// back.
fn next_sitting() -> Int {
  latest = if @keys.last() is some(key) { entry_at(key)?.sitting else 0 } else { 0 }
  max(Clock.now().ms(), latest + 1)
}

pub fn end_sitting() { @sitting = none }

// This entry, those that were sounding as it began, and the rest of its sitting.
pub fn onward_from(first: Entry) -> List<Entry> {
  whole_sitting = @keys.filter_map(key => {
    entry = try @book.all.get(key)
    if entry.sitting == first.sitting { some(copy entry) } else { none }
  })

  heard_from(whole_sitting, first.phrase.start())
}

pub fn clear() {
  for key in @book.all.keys() { @book.remove(key) }
}
