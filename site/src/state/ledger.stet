// Keeps every phrase in the browser, from one visit to the next.
import storage
import ../rules/music { Tempo, Voice }
import ../rules/phrases { Phrase }
import ../rules/recording { Entry, sitting_after, unfinished_at }

live book = storage.records<Entry>("ledger")

// A sitting gets its number as its first phrase is written.
var sitting = 0
var has_sitting_begun = false

// The ledger grows by thousands of entries an hour, so only their keys are put in order.
pub live keys = @book.all.keys().sorted()

pub fn entry_at(key: Str) -> Entry? { @book.all.get(key) }

pub fn voice_at(key: Str) -> Voice? { @book.all.get(key)?.phrase.voice }

pub fn sitting_at(key: Str) -> Int? { @book.all.get(key)?.sitting }

pub fn enter(phrase: Phrase, tempo: Tempo) {
  write(phrase, tempo, opens_sitting: not @has_sitting_begun)
  @has_sitting_begun = true
}

// A sitting has to come after all that are saved, and a long ledger takes a while to read.
action write(phrase: Phrase, tempo: Tempo, opens_sitting: Bool) {
  queue if running

  await until not @book.is_loading or @book.is_unavailable
  if opens_sitting { @sitting = next_sitting() }
  entry = Entry { sitting: @sitting, tempo, phrase }
  @book.set(entry.key(), entry)
}

fn next_sitting() -> Int {
  latest = if @keys.last() is some(key) { entry_at(key)?.sitting else 0 } else { 0 }
  sitting_after(latest, Clock.now().ms())
}

pub fn end_sitting() { @has_sitting_begun = false }

// Whether this tab would add to the entry's sitting if it played on.
pub fn is_in_present_sitting(entry: Entry) -> Bool {
  @has_sitting_begun and entry.sitting == @sitting
}

// All the entries of this one's sitting, in order.
pub fn sitting_of(member: Entry) -> List<Entry> {
  @keys.filter_map(key => {
    entry = try @book.all.get(key)
    if entry.sitting == member.sitting { some(copy entry) } else { none }
  })
}

// This entry, those that were sounding as it began, and the rest of its sitting.
pub fn onward_from(first: Entry) -> List<Entry> {
  unfinished_at(sitting_of(first), first.phrase.start())
}

pub fn clear() {
  for key in @book.all.keys() { @book.remove(key) }
}
