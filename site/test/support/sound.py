"""Measures a sound, whether it came from the page's loudspeaker or from a WAV file."""
import array
import cmath
import io
import math
import wave

# This is 40 dB below the loudest sound that there can be.
AUDIBLE = 0.01


class Sound:
    """Two channels, in which `full_scale` is the loudest that a sample can be.

    Times are in seconds after `delay`. What's measured is the sum of the channels in `ears`.
    """

    def __init__(self, channels, sample_rate, ears, full_scale=1, delay=0):
        self.channels, self.sample_rate, self.ears = channels, sample_rate, ears
        self.full_scale, self.delay = full_scale, delay
        self.seconds = len(channels[0]) / sample_rate
        self.peak = max(max(max(channel), -min(channel)) for channel in channels) / full_scale

    def between(self, start, end, ears=None):
        first, last = (round((at + self.delay) * self.sample_rate) for at in [start, end])
        heard = [self.channels[ear][first:last] for ear in ears or self.ears]
        return [sum(frame) / self.full_scale for frame in zip(*heard)]

    def loudness(self, start, end):
        samples = self.between(start, end)
        return math.sqrt(sum(sample * sample for sample in samples) / len(samples))

    def strength(self, pitch, start, end):
        """How loud one pitch is. A pitch is a MIDI note number."""
        return self._strengths([pitch], start, end)[pitch]

    def pitch(self, start, end):
        """The strongest pitch, to the nearest quarter tone."""
        strengths = self._strengths([half / 2 for half in range(2 * 24, 2 * 100)], start, end)
        return max(strengths, key=strengths.get)

    def _strengths(self, pitches, start, end):
        # Fading the samples in and out keeps a pitch's neighbors out of its measure.
        samples = self.between(start, end)
        faded = [it * math.sin(math.pi * i / len(samples)) ** 2 for i, it in enumerate(samples)]

        def strength(pitch):
            turn = cmath.exp(2j * math.pi * 440 * 2 ** ((pitch - 69) / 12) / self.sample_rate)
            total = 0
            for sample in faded:
                total = total * turn + sample
            return 4 * abs(total) / len(faded)

        return {pitch: strength(pitch) for pitch in pitches}


def read_wav(file):
    """Checks that a file is of 44,100 Hz, 16 bits and two channels, and listens to the left one."""
    with wave.open(io.BytesIO(file)) as wav:
        assert wav.getparams()[:3] == (2, 2, 44100), wav.getparams()
        assert len(file) == 44 + 4 * wav.getnframes()
        samples = array.array("h", wav.readframes(wav.getnframes()))
    return Sound([samples[0::2], samples[1::2]], 44100, ears=[0], full_scale=32767)
