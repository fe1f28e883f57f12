// The song: passages from the ledger, as the player has arranged them.
import json { Json }
import ./music { Tempo, Voice, steps_per_beat, time_per_step }
import ./sheet { Sheet }

const picoseconds_per_minute = 60_000_000_000_000

pub const most_minutes = 5
pub const most_times = 8

pub type Times = Int where 1 <= it <= most_times

// A passage keeps the notes of a goat that's left out, so that it can be brought back.
pub data Passage { key id: Int, sheet: Sheet, times: Times = 1, left_out: List<Voice> = [] }
  where sheet.tempos.size > 0

// Few tempos divide a minute evenly. In microseconds, the errors could add up to enough to let in a
// song that's too long, or to round its length the wrong way.
fn picoseconds(passages: [Passage], tempo: Tempo?) -> Int {
  claim result == passages.sum(it => time_taken(it, tempo))

  passages.sum(it => it.times * it.sheet.tempos.sum(own => picoseconds_per_step(tempo else own)))
}

fn picoseconds_per_step(tempo: Tempo) -> Int { picoseconds_per_minute / (tempo * steps_per_beat) }

fn fits(passages: [Passage], tempo: Tempo?) -> Bool {
  claim result == is_short_enough(passages, tempo)

  picoseconds(passages, tempo) <= most_minutes * picoseconds_per_minute
}

// In picoseconds. A step is half a beat.
spec fn time_taken(passage: Passage, tempo: Tempo?) -> Int {
  claim result >= 0

  passage.times * passage.sheet.tempos.sum(own => 30_000_000_000_000 / (tempo else own))
}

spec fn is_short_enough(passages: [Passage], tempo: Tempo?) -> Bool {
  passages.sum(it => time_taken(it, tempo)) <= 300_000_000_000_000
}

pub type Refusal = too_long | no_such_passage

// A passage is changed by its id, which no other ever gets, since another tab may have moved it.
pub type Song {
  pub readonly passages: List<Passage> = [],
  // With none, the song goes as played. The passages keep their own tempos either way.
  pub readonly tempo: Tempo? = none,
  next_id: Int = 0,
}
  claim is_short_enough(@passages, @tempo)
  claim every passage in @passages { passage.id < @next_id }
  claim every method except [set_tempo] { @tempo == old @tempo }
  // allow(slow-guard): five minutes has room for at most 500 passages.
  claim every later in 0..@passages.size {
    every earlier in 0..later { @passages[earlier].id != @passages[later].id }
  }

pub Song is Json

pub fn Song.new() -> Song { Song {} }

pub fn Song.length(self) -> Duration { picoseconds(@passages, @tempo).ceil_div(1_000_000) * 1us }

// To the nearest second, as in "4:05".
pub fn length_text(length: Duration) -> Text {
  seconds = (length + 500ms).seconds()
  "{seconds / 60}:{(seconds % 60).zero_pad(2)}"
}

pub fn Song.position_of(self, id: Int) -> Size? {
  claim every at, passage in @passages { (result == at) == (passage.id == id) }

  @passages.find_where(it => it.id == id)
}

pub fn Song.add(edit self, sheet: Sheet) {
  spec added = Passage { id: old @next_id, sheet }
  require sheet.steps() > 0
  claim succeeds == is_short_enough(old @passages + [added], @tempo)
  claim if fails { identical(self, old self) } else { @passages == old @passages + [added] }

  longer = @passages + [Passage { id: @next_id, sheet }]
  if not fits(longer, @tempo) { fail Refusal.too_long }
  @passages = longer
  @next_id += 1
}

pub fn Song.remove(edit self, id: Int) {
  claim if old @position_of(id) is some(at) {
    succeeds and @passages == (old @passages).without(at)
  } else {
    fails and identical(self, old self)
  }

  at = @position_of(id) else fail Refusal.no_such_passage
  _ = @passages.remove(at)
}

// Moves a passage so many places later, or earlier if that's negative, as far as there's room.
pub fn Song.move(edit self, id: Int, places: Int) {
  claim if old @position_of(id) is some(from) {
    to = max(0, min(from + places, @passages.size - 1))
    succeeds
      and @passages[to] == (old @passages)[from]
      and @passages.without(to) == (old @passages).without(from)
  } else {
    fails and identical(self, old self)
  }

  at = @position_of(id) else fail Refusal.no_such_passage
  passage = @passages.remove(at)
  @passages.insert((at + places).clamp(0, @passages.size), passage)
}

pub fn Song.repeat(edit self, id: Int, times: Times) {
  claim if fails { identical(self, old self) }
  claim if old @position_of(id) is some(at) {
    wanted = (old @passages).with_item_at(at, Passage { ..(old @passages)[at], times })
    if is_short_enough(wanted, @tempo) { succeeds and @passages == wanted } else { fails }
  } else {
    fails
  }

  at = @position_of(id) else fail Refusal.no_such_passage
  var changed = copy @passages
  changed[at].times = times
  if not fits(changed, @tempo) { fail Refusal.too_long }
  @passages = changed
}

pub fn Song.set_left_out(edit self, id: Int, voice: Voice, is_left_out: Bool) {
  claim if old @position_of(id) is some(at) {
    (before, now_out) = ((old @passages)[at], @passages[at].left_out)
    succeeds
      and @passages == (old @passages).with_item_at(at, Passage { ..before, left_out: now_out })
      and every other: Voice {
        now_out.has(other) == if other == voice { is_left_out } else { before.left_out.has(other) }
      }
  } else {
    fails and identical(self, old self)
  }

  at = @position_of(id) else fail Refusal.no_such_passage
  edit left_out = @passages[at].left_out
  left_out.retain(other => other != voice)
  if is_left_out { left_out.push(voice) }
}

pub fn Song.set_tempo(edit self, tempo: Tempo?) {
  claim succeeds == is_short_enough(@passages, tempo)
  claim if fails { identical(self, old self) } else { @tempo == tempo }
  claim identical(@passages, old @passages)

  if not fits(@passages, tempo) { fail Refusal.too_long }
  @tempo = tempo
}

// A goat's notes in a passage that's played so many times, with no gap, from this step.
spec fn repeats_of(passage: Passage, times: Int, start: Int, voice: Voice) -> [(Int, Int, Int)] {
  decreases max(times, 0)

  if times <= 0 or passage.left_out.has(voice) { return [] }
  repeats_of(passage, times - 1, start, voice)
    + passage.sheet.notes_from(start + (times - 1) * passage.sheet.steps(), voice)
}

// Its notes in passages that follow one another with no gap.
spec fn notes_of(passages: [Passage], voice: Voice) -> [(Int, Int, Int)] {
  last = passages.last() else return []
  before = passages[..passages.size - 1]
  start = before.sum(it => it.times * it.sheet.steps())
  notes_of(before, voice) + repeats_of(last, last.times, start, voice)
}

spec fn tempos_of(passage: Passage, times: Int) -> [Tempo] {
  decreases max(times, 0)

  if times <= 0 { [] } else { tempos_of(passage, times - 1) + passage.sheet.tempos }
}

// What the page plays, and both files hold.
pub fn written_out(passages: [Passage], tempo: Tempo?) -> Sheet {
  spec as_played = passages.flat_map(it => tempos_of(it, it.times))
  claim every voice: Voice { result.notes_from(0, voice) == notes_of(passages, voice) }
  claim result.tempos == as_played.map(own => tempo else own)

  var whole = Sheet()
  for i, passage in passages {
    invariant whole.steps() == passages[..i].sum(it => it.times * it.sheet.steps())

    spec before = whole
    for times in 0..passage.times {
      invariant whole.tempos == before.tempos + tempos_of(passage, times)
      invariant whole.steps() == before.steps() + times * passage.sheet.steps()
      invariant every voice: Voice {
        whole.notes_from(0, voice)
          == before.notes_from(0, voice) + repeats_of(passage, times, before.steps(), voice)
      }

      whole.append(passage.sheet, passage.left_out)
    }
  }

  if tempo is some(steady) { whole.set_tempo(steady) }
  whole
}

// By the clock that the page plays to.
spec fn microseconds(tempos: [Tempo]) -> Int { tempos.sum(tempo => time_per_step(tempo).micros()) }

pub proof fn plays_for_five_minutes_at_most(song: Song) {
  claim if written_out(song.passages, song.tempo) returns whole {
    microseconds(whole.tempos) <= 300_000_000
  }

  passages_keep_to_time(song.passages, song.tempo)
}

proof fn passages_keep_to_time(passages: [Passage], tempo: Tempo?) {
  spec as_played = passages.flat_map(it => tempos_of(it, it.times))
  claim microseconds(as_played.map(own => tempo else own)) * 1_000_000
    <= passages.sum(it => time_taken(it, tempo))

  if passages.last() is some(last) {
    passages_keep_to_time(passages[..passages.size - 1], tempo)
    repeats_keep_to_time(last, last.times, tempo)
  }
}

proof fn repeats_keep_to_time(passage: Passage, times: Size, tempo: Tempo?) {
  claim microseconds(tempos_of(passage, times).map(own => tempo else own)) * 1_000_000
    <= times * passage.sheet.tempos.sum(own => 30_000_000_000_000 / (tempo else own))

  if times > 0 {
    repeats_keep_to_time(passage, times - 1, tempo)
    steps_keep_to_time(passage.sheet.tempos.map(own => tempo else own))
  }
}

proof fn steps_keep_to_time(tempos: [Tempo]) {
  claim microseconds(tempos) * 1_000_000 <= tempos.sum(tempo => 30_000_000_000_000 / tempo)

  if tempos.size > 0 { steps_keep_to_time(tempos[1..]) }
}
