// Writes sound as a WAV file of two channels and 16 bits.
pub const sample_rate = 44_100

const bytes_per_frame = 4

// A frame has a sample for each channel.
pub fn frames_in(time: Duration) -> Int { (time.micros() * sample_rate + 500_000) / 1_000_000 }

pub fn header(frames: Int) -> List<u8> {
  var bytes = concat(["RIFF"])
  bytes.put_le32(u32(36 + frames * bytes_per_frame))

  // The format takes 16 bytes, and is plain samples in two channels.
  bytes.extend(concat(["WAVEfmt ", [16, 0, 0, 0, 1, 0, 2, 0]]))
  bytes.put_le32(sample_rate)
  bytes.put_le32(sample_rate * bytes_per_frame)
  bytes.put_le16(bytes_per_frame)
  bytes.put_le16(16)
  bytes.extend("data")
  bytes.put_le32(u32(frames * bytes_per_frame))
  bytes
}

pub fn peak_of(samples: [F32]) -> F64 {
  var peak = 0.0
  for sample in samples { peak = max(peak, F64(sample).abs()) }
  peak
}

// The loudest that a sample may be, which is a little short of the most that 16 bits hold.
const ceiling = 0.98

// `peak` is the whole sound's. If that would clip, all of it is turned down alike.
pub fn frames_of(left: [F32], right: [F32], peak: F64) -> List<u8> {
  scale = 32767.0 * ceiling / max(peak, ceiling)
  var bytes = List<u8>()
  for i, sample in left {
    bytes.put_le16(level_of(sample, scale))
    bytes.put_le16(level_of(right[i], scale))
  }

  bytes
}

fn level_of(sample: F32, scale: F64) -> u16 {
  u16.wrap(i16((F64(sample) * scale).round().to_int() else panic("a sample is a number")))
}
