// Builds each goat's instrument from sine waves, and plays it between the walls of a fjord.
import browser
import random
import ../rules/music { Pitch, Voice, hertz }
import ./speaker { Speaker }

// Times are in seconds. Each partial is a multiple of the note's frequency, a level, and the time
// that it takes to fade to about a third.
data Instrument { attack: F64, release: F64, pan: F64, partials: List<(F64, F64, F64)> }

const harp = Instrument {
  attack: 0.004,
  release: 0.12,
  pan: -0.15,
  partials: [(1.0, 0.24, 0.7), (2.0, 0.09, 0.35), (3.0, 0.04, 0.2), (4.0, 0.02, 0.08)],
}

const double_bass = Instrument {
  attack: 0.012,
  release: 0.06,
  pan: 0.0,
  partials: [(1.0, 0.2, 1.4), (2.0, 0.12, 0.9), (3.0, 0.07, 0.6), (4.0, 0.03, 0.3)],
}

const flute = Instrument {
  attack: 0.05,
  release: 0.07,
  pan: 0.45,
  partials: [(1.0, 0.11, 3.0), (2.0, 0.02, 2.0), (3.0, 0.015, 1.0)],
}

const goat_bell = Instrument {
  attack: 0.002,
  release: 0.35,
  pan: -0.55,
  partials: [(1.0, 0.09, 0.8), (2.76, 0.025, 0.25), (5.4, 0.01, 0.08)],
}

table instrument_of(voice: Voice) -> Instrument {
  :melody  => harp
  :bass    => double_bass
  :harmony => flute
  :bells   => goat_bell
}

// Each voice's notes go into a bus of its own, which feeds `hall`.
data Rig { context: AudioContext, hall: GainNode, buses: List<GainNode> }

// A browser allows sound only after a click or a key press, so this isn't made until then.
var rig: Rig? = none

pub data Synth {}

pub Synth is Speaker {
  fn switch_on(self) {
    if synth.rig is none and window.supports("AudioContext") { synth.rig = build_rig() }
  }

  fn play(self, voice: Voice, pitch: Pitch, length: Duration, delay: Duration) {
    ready = synth.rig else return
    if ready.context.state != :running { wake(ready.context) }
    start = ready.context.current_time + in_seconds(delay)
    sing(ready.buses[Int(voice)], voice, pitch, start, start + in_seconds(length))
  }

  // The old bus fades out with its notes, and later ones go into a new bus.
  fn hush(self, voices: [Voice]) {
    edit ready = synth.rig else return
    for voice in voices {
      ready.buses[Int(voice)].gain.set_target_at_time(0, ready.context.current_time, 0.03)
      ready.buses[Int(voice)] = gain_into(ready.hall, 1.0)
    }
  }
}

// A phone suspends a page's sound during a call, or while it's locked.
action wake(context: AudioContext) {
  restart if running

  // If the browser refuses, the next note asks again.
  await context.resume() catch _ {}
}

fn in_seconds(time: Duration) -> F64 { F64(time.ms()) / 1000.0 }

fn gain_into(destination: AudioNode, level: F64) -> GainNode {
  node = GainNode(destination.context, gain: level)
  node.connect(destination)
  node
}

fn build_rig() -> Rig {
  context = AudioContext()
  hall = build_hall(context, dying_noise(context.sample_rate))
  Rig { context, hall, buses: Voice.all.map(_ => gain_into(hall, 1.0)) }
}

// What goes into the hall comes out of the context, with an echo that's like the clap in its
// two channels.
pub fn build_hall(context: BaseAudioContext, clap: [List<F32>]) -> GainNode {
  buffer =
    AudioBuffer(length: clap[0].size, number_of_channels: 2, sample_rate: context.sample_rate)
  for channel, samples in clap { buffer.copy_to_channel(samples, channel) }

  limiter = DynamicsCompressorNode(context, threshold: -8, knee: 6, ratio: 12)
  limiter.connect(context.destination)
  echo = ConvolverNode(context, buffer: buffer)
  echo.connect(gain_into(limiter, 0.4))
  hall = gain_into(limiter, 1.0)
  hall.connect(echo)
  hall
}

// Two seconds of fading noise are much like what a clap sounds like between cliffs.
pub fn dying_noise(sample_rate: F64) -> List<List<F32>> {
  length = (2.0 * sample_rate).round().to_int() else panic("a sample rate is a number")
  var noise = random.new(1)
  List.filled_by(
    2,
    _ => List.filled_by(
      length,
      i => F32((noise.float() - 0.5) * (-7.0 * F64(i) / F64(length)).exp()),
    ),
  )
}

// How long a voice's note rings on after its end.
pub fn ring_of(voice: Voice) -> Duration {
  Duration.from_float_seconds(7.0 * instrument_of(voice).release) else panic("a release is short")
}

pub fn sing(bus: AudioNode, voice: Voice, pitch: Pitch, start: F64, end: F64) {
  (instrument, frequency) = (instrument_of(voice), hertz(pitch))
  panner = StereoPannerNode(bus.context, pan: instrument.pan)
  panner.connect(bus)
  for (multiple, level, fade) in instrument.partials {
    envelope = gain_into(panner, 0.0)
    envelope.gain.set_value_at_time(0, start)
    envelope.gain.linear_ramp_to_value_at_time(level, start + instrument.attack)
    envelope.gain.set_target_at_time(0, start + instrument.attack, fade)
    envelope.gain.set_target_at_time(0, end, min(instrument.release, fade))

    wave = OscillatorNode(bus.context, frequency: frequency * multiple)
    wave.connect(envelope)
    wave.start(start)
    wave.stop(end + ring_of(voice).float_seconds())
  }
}
