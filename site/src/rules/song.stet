// The song: passages from the ledger, as the player has arranged them.
import json { Json }
import ./music { Voice, steps_per_beat }
import ./sheet { Sheet }

const picoseconds_per_minute = 60_000_000_000_000

pub const most_minutes = 5
pub const most_times = 8

pub type Times = Int where 1 <= it <= most_times

// A passage keeps the notes of a goat that's left out, so that it can be brought back.
pub data Passage { key id: Int, sheet: Sheet, times: Times = 1, left_out: List<Voice> = [] }
  where sheet.tempos.size > 0

// Few tempos divide a minute evenly. In microseconds, the errors could add up to enough to let in a
// song that's too long, or to round its length the wrong way.
fn picoseconds(passage: Passage) -> Int {
  passage.times
    * passage.sheet.tempos.sum(tempo => picoseconds_per_minute / (tempo * steps_per_beat))
}

fn fits(passages: [Passage]) -> Bool {
  passages.sum(picoseconds) <= most_minutes * picoseconds_per_minute
}

pub type Refusal = too_long | no_such_passage

// A passage is changed by its id, which no other ever gets, since another tab may have moved it.
pub type Song { pub readonly passages: List<Passage> = [], next_id: Int = 0 }
  claim fits(@passages)
  claim every passage in @passages { passage.id < @next_id }
  // allow(slow-guard): five minutes has room for at most 500 passages.
  claim every later in 0..@passages.size {
    every earlier in 0..later { @passages[earlier].id != @passages[later].id }
  }

pub Song is Json

pub fn Song.new() -> Song { Song {} }

pub fn Song.length(self) -> Duration { @passages.sum(picoseconds).ceil_div(1_000_000) * 1us }

// To the nearest second, as in "4:05".
pub fn length_text(length: Duration) -> Text {
  seconds = (length + 500ms).seconds()
  "{seconds / 60}:{(seconds % 60).zero_pad(2)}"
}

pub fn Song.position_of(self, id: Int) -> Size? { @passages.find_where(it => it.id == id) }

pub fn Song.add(edit self, sheet: Sheet) {
  longer = @passages + [Passage { id: @next_id, sheet }]
  if not fits(longer) { fail Refusal.too_long }
  @passages = longer
  @next_id += 1
}

pub fn Song.remove(edit self, id: Int) {
  at = @position_of(id) else fail Refusal.no_such_passage
  _ = @passages.remove(at)
}

// Moves a passage so many places later, or earlier if that's negative, as far as there's room.
pub fn Song.move(edit self, id: Int, places: Int) {
  at = @position_of(id) else fail Refusal.no_such_passage
  passage = @passages.remove(at)
  @passages.insert((at + places).clamp(0, @passages.size), passage)
}

pub fn Song.repeat(edit self, id: Int, times: Times) {
  at = @position_of(id) else fail Refusal.no_such_passage
  var changed = copy @passages
  changed[at].times = times
  if not fits(changed) { fail Refusal.too_long }
  @passages = changed
}

pub fn Song.set_left_out(edit self, id: Int, voice: Voice, is_left_out: Bool) {
  at = @position_of(id) else fail Refusal.no_such_passage
  edit left_out = @passages[at].left_out
  left_out.retain(other => other != voice)
  if is_left_out { left_out.push(voice) }
}

// What the page plays, and both files hold.
pub fn written_out(passages: [Passage]) -> Sheet {
  var whole = Sheet()
  for passage in passages {
    for _ in 0..passage.times { whole.append(passage.sheet, passage.left_out) }
  }

  whole
}
