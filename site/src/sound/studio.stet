// Makes a WAV file with the page's instruments and echo. The browser works out the sound on a
// thread of its own, and is given a little at a time so that the music can play on.
import browser
import tasks
import worker
import ../rules/sheet { Cue }
import ../rules/wav { frames_in, sample_rate }
import ./synth { build_hall, dying_noise, ring_of, sing }

// Has the browser download a file that lasts for `length`, and returns false if it can't be made.
pub fn save_wav(cues: [Cue], length: Duration, name: Str) -> Bool {
  // A browser that's short of memory, or has no Web Audio, throws, and that's a panic here.
  await tasks.isolated(() => {
    sound = await with_echo(await dry_sound(cues, length))
    Files.download(File([await wav_of(sound)], name, type: "audio/wav"))
  }) catch _ {
    return false
  }

  true
}

// A worker's script is fetched when it's first needed, so without a network there may be none.
fn work_out<R: Owned + Copy>(job: pure fn() -> R uses nothing) -> R {
  await worker.run(job) else job()
}

fn new_tape(frames: Int) -> OfflineAudioContext { OfflineAudioContext(2, frames, sample_rate) }

fn play_into(destination: AudioNode, sound: AudioBuffer, from: Duration) {
  source = AudioBufferSourceNode(destination.context, buffer: sound)
  source.connect(destination)
  source.start(0, from.float_seconds())
}

// A browser spends time on every note that it's been given, even one that's yet to begin. So the
// notes are played in short takes, each over what's still ringing from the one before.
const take_length = 2s

fn dry_sound(cues: [Cue], length: Duration) -> AudioBuffer {
  whole = AudioBuffer(length: frames_in(length), number_of_channels: 2, sample_rate: sample_rate)
  var last_take: AudioBuffer? = none, silent_from = 0s, start = 0s
  while start < length {
    due = cues.filter(cue => start <= cue.start < start + take_length)
    for cue in due {
      silent_from = max(silent_from, cue.start + cue.length + ring_of(cue.voice))
    }

    tape = new_tape(frames_in(max(silent_from - start, take_length)))
    if last_take is some(ringing) { play_into(tape.destination, ringing, take_length) }
    for cue in due {
      at = (cue.start - start).float_seconds()
      sing(tape.destination, cue.voice, cue.pitch, at, at + cue.length.float_seconds())
    }

    sound = await tape.start_rendering()
    for channel in 0..2 {
      whole.copy_to_channel(sound.get_channel_data(channel), channel, frames_in(start))
    }

    last_take = sound
    start += take_length
  }

  whole
}

fn with_echo(dry: AudioBuffer) -> AudioBuffer {
  clap = await work_out(() => dying_noise(F64(sample_rate)))
  tape = new_tape(dry.length)
  play_into(build_hall(tape, clap), dry, 0s)
  await tape.start_rendering()
}

const frames_per_slice = 2 * sample_rate

// The left and right samples from this frame on.
fn slice_of(sound: AudioBuffer, first: Int) -> List<List<F32>> {
  [0, 1].map(channel => {
    samples = Float32Array(min(frames_per_slice, sound.length - first))
    sound.copy_from_channel(samples, channel, first)
    samples.list()
  })
}

// A sound that would clip is turned down as a whole, so its peak is found before any of it is
// written.
fn wav_of(sound: AudioBuffer) -> Blob {
  var peak = 0.0
  for first in 0..sound.length by frames_per_slice {
    channels = slice_of(sound, first)
    loudest = await work_out(() => max(wav.peak_of(channels[0]), wav.peak_of(channels[1])))
    peak = max(peak, loudest)
  }

  var file = Blob([Uint8Array(wav.header(sound.length))])
  for first in 0..sound.length by frames_per_slice {
    channels = slice_of(sound, first)
    bytes = await work_out(() => wav.frames_of(channels[0], channels[1], peak))
    file = Blob([file, Uint8Array(bytes)])
  }

  file
}
