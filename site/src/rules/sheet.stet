// A sheet is music that's written out from step 0, and owes nothing to the ledger or a fjord.
import json { Json }
import ./music {
  Pitch, Tempo, Voice, grazing_steps, is_first_or_third_beat, steps_between_departures,
  steps_per_beat, time_per_step,
}
import ./phrases { Crossing, Phrase }
import ./recording { Entry, unfinished_at }

// It has a tempo for each step, so a rest keeps its time too.
pub type Sheet { pub readonly tempos: List<Tempo> = [], parts: Map<Voice, List<Crossing>> = Map() }
  claim every _, part in @parts { is_one_line(part, @tempos.size) }

pub Sheet is Json

// Each note ends before the next begins, and none is held past so many steps.
spec fn is_one_line(part: [Crossing], steps: Int) -> Bool {
  every i, note in part {
    note.start + note.steps <= if i + 1 < part.size { part[i + 1].start } else { steps }
  }
}

pub fn Sheet.new() -> Sheet { Sheet {} }

pub fn Sheet.steps(self) -> Size { @tempos.size }

pub fn Sheet.part(self, voice: Voice) -> [Crossing] {
  if @parts.get(voice) is some(part) { part } else { [] }
}

// No goat has two notes at once, and none has one after the end.
pub proof fn notes_keep_apart(sheet: Sheet, voice: Voice, earlier: Size, later: Size) {
  spec part = sheet.part(voice)

  require earlier < later <= part.size

  claim part[earlier].start + part[earlier].steps
    <= if later < part.size { part[later].start } else { sheet.steps() }

  decreases later

  if earlier + 1 < later { notes_keep_apart(sheet, voice, earlier, later - 1) }
}

// The first step, the number of steps and the pitch of each note, if the part begins at `offset`.
spec fn timed(part: [Crossing], offset: Int) -> [(Int, Int, Int)] {
  part.map(note => (offset + note.start, Int(note.steps), Int(note.pitch)))
}

pub spec fn Sheet.notes_from(self, offset: Int, voice: Voice) -> [(Int, Int, Int)] {
  timed(@part(voice), offset)
}

pub fn Sheet.goats(self) -> List<Voice> { Voice.all.filter(voice => not @part(voice).is_empty()) }

// A note follows a change of tempo, as it does in a MIDI file, and so never runs into the next.
pub fn Sheet.length_of(self, note: Crossing) -> Duration {
  @tempos[note.start..note.end()].sum(tempo => time_per_step(tempo).micros()) * 1us
}

// A note, timed from the start of its sheet.
pub data Cue { voice: Voice, pitch: Pitch, start: Duration, length: Duration }

pub fn Sheet.cues(self) -> List<Cue> {
  var starts = List<Duration>(), time = 0s
  for tempo in @tempos {
    starts.push(time)
    time += time_per_step(tempo)
  }

  Voice.all.flat_map(voice => @part(voice).map(note => Cue {
    voice,
    pitch: note.pitch,
    start: starts[note.start],
    length: @length_of(note),
  }))
}

pub fn Sheet.set_tempo(edit self, tempo: Tempo) {
  claim @tempos == (old @tempos).map(_ => tempo)
  claim identical(@parts, old @parts)

  @tempos.fill(tempo)
}

// Writes another sheet straight after this one, without some of its goats.
pub fn Sheet.append(edit self, next: Sheet, left_out: [Voice]) {
  claim @tempos == old @tempos + next.tempos
  claim every voice: Voice {
    @notes_from(0, voice)
      == (old self).notes_from(0, voice)
        + if left_out.has(voice) { [] } else { next.notes_from(old @tempos.size, voice) }
  }

  offset = @tempos.size
  @tempos.extend(next.tempos)
  for i, voice in Voice.all {
    invariant every _, part in @parts { is_one_line(part, @tempos.size) }
    invariant every other: Voice {
      if Int(other) >= i { @parts.get(other) == (old @parts).get(other) }
    }

    invariant every other: Voice {
      if Int(other) < i {
        timed(@parts.get(other) else [], 0)
          == (old self).notes_from(0, other)
            + if left_out.has(other) { [] } else { next.notes_from(offset, other) }
      }
    }

    if left_out.has(voice) { continue }
    add_notes(edit @parts.get_or_insert(voice, []), offset, next, voice)
  }
}

fn add_notes(edit part: List<Crossing>, offset: Size, next: Sheet, voice: Voice) {
  proved require is_one_line(part, offset)
  claim is_one_line(part, offset + next.steps())
  claim timed(part, 0) == timed(old part, 0) + next.notes_from(offset, voice)

  part.append(next.part(voice).map(note => Crossing { ..note, start: offset + note.start }))
}

spec fn can_end_at(step: Int, a: Phrase, b: Phrase) -> Bool {
  is_first_or_third_beat(step)
    and step >= a.end() + steps_per_beat
    and step >= b.end() + steps_per_beat
}

// The first step of the passage between two phrases, and the first step after it.
pub fn bounds_of(a: Phrase, b: Phrase) -> (Int, Int) {
  claim result.0 == min(a.start(), b.start())

  // It ends on the earliest first or third beat that's at least a beat after both phrases.
  claim can_end_at(result.1, a, b)
  claim every step in 0..result.1 { not can_end_at(step, a, b) }

  grazed = max(a.end(), b.end()) + grazing_steps
  (min(a.start(), b.start()), grazed.ceil_div(steps_between_departures) * steps_between_departures)
}

// The passage between two of a sitting's phrases, as a replay of all the goats would play it. The
// entries have to be in order.
pub fn Sheet.between(sitting: [Entry], a: Phrase, b: Phrase) -> Sheet {
  claim result.steps() == bounds_of(a, b).1 - bounds_of(a, b).0

  (start, end) = bounds_of(a, b)
  tempos = List.filled_by(end - start, step => tempo_at(sitting, start + step))
  entries = unfinished_at(sitting, start)

  var parts = Map<Voice, List<Crossing>>()
  for voice in Voice.all {
    part = entries
      .filter(entry => entry.phrase.voice == voice)
      .flat_map(entry => entry.phrase.crossings.filter_map(note => cut_out(note, start, end)))
    for i, note in part {
      next_start = part.get(i + 1)?.start else tempos.size
      if note.end() > next_start { panic("a goat crosses one bridge at a time") }
    }

    parts[voice] = part
  }

  Sheet { tempos, parts }
}

fn tempo_at(sitting: [Entry], step: Int) -> Tempo {
  sitting[sitting.partition_point(entry => entry.phrase.start() <= step) - 1].tempo
}

// What's heard of a note between two steps, timed from the first of them.
fn cut_out(note: Crossing, start: Int, end: Int) -> Crossing? {
  claim every step: Int {
    (result is some(piece) and piece.start <= step - start < piece.start + piece.steps)
      == (note.start <= step < note.start + note.steps and start <= step < end)
  }

  claim if result is some(piece) { piece.pitch == note.pitch }

  rest = try note.remainder_at(start)
  if rest.start >= end { return none }
  Crossing { ..rest, start: rest.start - start, steps: min(rest.steps, end - rest.start) }
}
