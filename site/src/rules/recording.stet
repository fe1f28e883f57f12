// Phrases as the ledger keeps them.
import json { Json }
import ./count { Count }
import ./music { Tempo, Voice }
import ./phrases { Phrase }

// A sitting is the music from one rewind to the next. A later sitting has a higher number.
pub data Entry is Json { sitting: Count, tempo: Tempo, phrase: Phrase }

const ms_per_day = 24 * 60 * 60 * 1000

// Numbers a sitting that begins now, from the latest that this tab has heard of.
pub fn sitting_after(latest: Count, now_ms: Int) -> Count {
  claim result > latest

  if now_ms > latest { return now_ms }

  // The clock has gone back, so it's put forward by whole days.
  now_ms + (latest + 1 - now_ms).ceil_div(ms_per_day) * ms_per_day
}

// Two tabs that begin at different times of day never share a sitting, whatever each has heard of.
pub proof fn sittings_keep_apart(latest: Count, now_ms: Int, other_latest: Count, other_ms: Int) {
  claim if now_ms.floor_mod(ms_per_day) != other_ms.floor_mod(ms_per_day) {
    sitting_after(latest, now_ms) != sitting_after(other_latest, other_ms)
  }
}

// Keys sort in the order that their phrases began.
pub fn Entry.key(self) -> Text {
  "{@sitting.zero_pad(15)}-{@phrase.start().zero_pad(10)}-{Int(@phrase.voice)}"
}

spec fn begins_alike(a: Entry, b: Entry) -> Bool {
  a.tempo == b.tempo and a.phrase.voice == b.phrase.voice and a.phrase.start() == b.phrase.start()
}

// A goat that was sent home early left again before its phrase was over. This ends each such phrase
// where the next begins. The entries have to be from one sitting, and in order.
pub fn without_overlaps(take entries: List<Entry>) -> List<Entry> {
  claim result.size == (old entries).size
  claim every i, entry in old entries { begins_alike(result[i], entry) }

  // No goat sings two phrases at once.
  claim every later in 0..result.size {
    every earlier in 0..later {
      (a, b) = (result[earlier].phrase, result[later].phrase)
      if a.voice == b.voice { a.end() <= b.start() }
    }
  }

  var next_starts = Map<Voice, Int>()
  for i in reverse 0..entries.size {
    invariant every k in i..entries.size {
      next_starts.get(entries[k].phrase.voice) is some(next) and next <= entries[k].phrase.start()
    }

    invariant every later in i..entries.size {
      every earlier in i..later {
        (a, b) = (entries[earlier].phrase, entries[later].phrase)
        if a.voice == b.voice { a.end() <= b.start() }
      }
    }

    edit phrase = entries[i].phrase
    if next_starts.get(phrase.voice) is some(step) { phrase = phrase.until(step) }
    next_starts[phrase.voice] = phrase.start()
  }

  entries
}

// The entries of a sitting that were still to end at `step`. Each is cut short first, since the
// phrase that cut it short may itself be over by then.
pub fn unfinished_at(take entries: List<Entry>, step: Int) -> List<Entry> {
  without_overlaps(entries).filter(entry => entry.phrase.end() > step)
}
