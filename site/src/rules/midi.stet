// Writes a sitting as a Standard MIDI File of one track, with a channel for each goat.
import ./music { Voice, steps_per_beat }
import ./recording { Entry, without_overlaps }

const ticks_per_step = 48
const loudness = 90

// These are General MIDI's harp, acoustic bass, flute and glockenspiel.
table program_of(voice: Voice) -> u8 {
  :melody  => 46
  :bass    => 32
  :harmony => 73
  :bells   => 9
}

data Event { step: Int, message: List<u8> }

// The entries have to be in order.
pub fn midi_file(entries: [Entry], first_step: Int) -> List<u8> {
  var track = List<u8>()
  for voice in Voice.all { track.extend([0, 0xc0 + u8(Int(voice)), program_of(voice)]) }

  // The sort is stable, so a goat's note ends before its next one begins in the same step.
  var step = first_step
  for event in events_of(entries, first_step).sorted_by(it => it.step) {
    track.append(variable_length((event.step - step) * ticks_per_step) + event.message)
    step = event.step
  }

  track.extend([0, 0xff, 0x2f, 0])

  var file = concat(["MThd", [0, 0, 0, 6, 0, 0, 0, 1]])
  file.put_be16(ticks_per_step * steps_per_beat)
  file.extend("MTrk")
  file.put_be32(u32(track.size))
  file + track
}

fn events_of(entries: [Entry], first_step: Int) -> List<Event> {
  var events = List<Event>()
  for entry in without_overlaps(entries) {
    (voice, start) = (entry.phrase.voice, max(entry.phrase.start(), first_step))
    events.push(Event { step: start, message: set_tempo(entry.tempo) })
    for crossing in entry.phrase.crossings.filter_map(it => it.heard_from(first_step)) {
      (channel, pitch) = (u8(Int(voice)), u8(crossing.pitch))
      events.push(Event { step: crossing.start, message: [0x90 + channel, pitch, loudness] })
      events.push(Event { step: crossing.end(), message: [0x80 + channel, pitch, 0] })
    }
  }

  events
}

fn set_tempo(beats_a_minute: Int) -> List<u8> {
  microseconds = 60_000_000 / beats_a_minute
  [0xff, 0x51, 3, u8(microseconds >> 16), u8.wrap(microseconds >> 8), u8.wrap(microseconds)]
}

// A number goes seven bits to a byte, highest first, and each byte but the last has its top bit
// set.
fn variable_length(number: Int) -> List<u8> {
  var bytes: List<u8> = [u8(number % 128)], rest = number / 128
  while rest > 0 {
    bytes.insert(0, u8(128 + rest % 128))
    rest /= 128
  }

  bytes
}
