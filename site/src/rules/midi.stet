// Writes a sitting or a sheet as a Standard MIDI File of one track, with a channel for each goat.
import ./music { Voice, steps_per_beat }
import ./phrases { Crossing }
import ./recording { Entry, without_overlaps }
import ./sheet { Sheet }

const ticks_per_step = 48
const loudness = 90

// These are General MIDI's harp, acoustic bass, flute and glockenspiel.
table program_of(voice: Voice) -> u8 {
  :melody  => 46
  :bass    => 32
  :harmony => 73
  :bells   => 9
}

data Event { step: Int, message: List<u8> }

// The entries have to be in order.
pub fn midi_file(entries: [Entry], first_step: Int) -> List<u8> {
  file_of(events_of(entries, first_step), first_step)
}

// The file lasts as long as the sheet, even if that ends in a rest.
pub fn sheet_as_midi(sheet: Sheet) -> List<u8> {
  var events = List<Event>()
  for step, tempo in sheet.tempos {
    if step == 0 or tempo != sheet.tempos[step - 1] {
      events.push(Event { step, message: set_tempo(tempo) })
    }
  }

  for voice in Voice.all {
    events.append(sheet.part(voice).flat_map(note => on_and_off(voice, note)))
  }

  file_of(events, 0, end_step: sheet.steps())
}

// With no `end_step`, the file ends at its last event.
fn file_of(events: [Event], first_step: Int, end_step: Int? = none) -> List<u8> {
  var track = List<u8>()
  for voice in Voice.all { track.extend([0, 0xc0 + u8(Int(voice)), program_of(voice)]) }

  // The sort is stable, so a goat's note ends before its next one begins in the same step.
  var step = first_step
  for event in events.sorted_by(it => it.step) {
    track.append(variable_length((event.step - step) * ticks_per_step) + event.message)
    step = event.step
  }

  track.append(variable_length(((end_step else step) - step) * ticks_per_step) + [0xff, 0x2f, 0])

  var file = concat(["MThd", [0, 0, 0, 6, 0, 0, 0, 1]])
  file.put_be16(ticks_per_step * steps_per_beat)
  file.extend("MTrk")
  file.put_be32(u32(track.size))
  file + track
}

fn events_of(entries: [Entry], first_step: Int) -> List<Event> {
  var events = List<Event>()
  for entry in without_overlaps(entries) {
    (voice, start) = (entry.phrase.voice, max(entry.phrase.start(), first_step))
    events.push(Event { step: start, message: set_tempo(entry.tempo) })
    for crossing in entry.phrase.crossings.filter_map(it => it.remainder_at(first_step)) {
      events.append(on_and_off(voice, crossing))
    }
  }

  events
}

fn on_and_off(voice: Voice, crossing: Crossing) -> List<Event> {
  (channel, pitch) = (u8(Int(voice)), u8(crossing.pitch))
  [
    Event { step: crossing.start, message: [0x90 + channel, pitch, loudness] },
    Event { step: crossing.end(), message: [0x80 + channel, pitch, 0] },
  ]
}

fn set_tempo(beats_a_minute: Int) -> List<u8> {
  microseconds = 60_000_000 / beats_a_minute
  [0xff, 0x51, 3, u8(microseconds >> 16), u8.wrap(microseconds >> 8), u8.wrap(microseconds)]
}

// A number goes seven bits to a byte, highest first, and each byte but the last has its top bit
// set.
fn variable_length(number: Int) -> List<u8> {
  var bytes: List<u8> = [u8(number % 128)], rest = number / 128
  while rest > 0 {
    bytes.insert(0, u8(128 + rest % 128))
    rest /= 128
  }

  bytes
}
