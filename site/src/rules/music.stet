// Time, scales and the goats' voices. Time is counted in steps, each of which is half a beat.
import json { Json }

pub const steps_per_beat = 2
pub const steps_per_bar = 8

// A goat grazes for a beat, which lets its phrase breathe.
pub const grazing_steps = steps_per_beat

// Goats leave only on the first and third beats of a bar, which keeps them in time with each other.
pub const steps_between_departures = 2 * steps_per_beat

// The claims say it this way, apart from the constant that the code goes by.
pub spec fn is_first_or_third_beat(step: Int) -> Bool {
  step % steps_per_bar == 0 or step % steps_per_bar == 2 * steps_per_beat
}

pub const slowest_tempo = 50
pub const fastest_tempo = 200

// In beats a minute.
pub type Tempo = Int where slowest_tempo <= it <= fastest_tempo

pub fn time_per_step(tempo: Tempo) -> Duration { 1m / (tempo * steps_per_beat) }

pub type Steps = Int where 1 <= it <= 16

// How long a bridge takes to cross.
pub table Length | steps: Steps {
  eighth         | 1
  quarter        | 2
  dotted_quarter | 3
  half           | 4
  dotted_half    | 6
  whole          | 8
}

pub fn beats_text(steps: Int) -> Text {
  (beats, half) = (steps / steps_per_beat, if steps % steps_per_beat == 0 { "" } else { "½" })
  if beats == 0 { half } else { "{beats}{half}" }
}

pub fn Length.label(self) -> Text {
  "{beats_text(@steps)} {if @steps <= steps_per_beat { "beat" } else { "beats" }}"
}

// A MIDI note number, where middle C is 60.
pub type Pitch = Int where 0 <= it <= 127

const letters: List<Text> = ["C", "C♯", "D", "D♯", "E", "F", "F♯", "G", "G♯", "A", "A♯", "B"]

pub fn pitch_name(pitch: Pitch) -> Text { "{letters[pitch % 12]}{pitch / 12 - 1}" }

pub fn hertz(pitch: Pitch) -> F64 { 440.0 * (F64(pitch - 69) / 12.0).exp2() }

pub const degree_count = 10

// A bridge is tuned to a place in the scale, so a change of scale retunes them all.
pub type Degree = Int where 0 <= it < degree_count

// Every scale keeps to a piano's white keys, so a phrase that began in one won't clash with the
// next.
pub table Scale | label: Str {
  meadow        | "Meadow (C pentatonic)"
  dusk          | "Dusk (D minor pentatonic)"
  mist          | "Mist (A hirajōshi)"
  midsummer     | "Midsummer (C major)"
  saga          | "Saga (D Dorian)"
  mountain      | "Mountain (A minor)"
}

table first_octave(scale: Scale) -> List<Int> {
  :meadow    => [60, 62, 64, 67, 69]
  :dusk      => [62, 65, 67, 69, 72]
  :mist      => [57, 59, 60, 64, 65]
  :midsummer => [60, 62, 64, 65, 67, 69, 71]
  :saga      => [62, 64, 65, 67, 69, 71, 72]
  :mountain  => [57, 59, 60, 62, 64, 65, 67]
}

// A negative degree is below the scale's first note.
pub fn Scale.pitch(self, degree: Int) -> Pitch {
  octave = first_octave(self)
  octave[degree.floor_mod(octave.size)] + 12 * degree.floor_div(octave.size)
}

// Each voice has one goat, who sings a bridge's note moved by so many degrees and octaves.
pub table Voice | goat: Str | degrees: Int | octaves: Int {
  melody        | "Pip"     | 0            | 0
  bass          | "Gruff"   | 0            | -2
  harmony       | "Clover"  | -2           | 0
  bells         | "Tinker"  | 0            | 1
}

pub fn Voice.sings(self, scale: Scale, degree: Degree) -> Pitch {
  scale.pitch(degree + @degrees) + 12 * @octaves
}

pub Length is Json
pub Scale is Json
pub Voice is Json
