#!/usr/bin/env python3
"""Saves songs from the built page in Chromium, and listens to their WAV files."""
import array
import base64
import cmath
import io
import math
import unittest
import wave

from support.built_page import visit

SAMPLE_RATE = 44100

# This is 40 dB below the loudest sound that there can be.
AUDIBLE = 0.01


def save(timeout=120, **scene):
    answer = visit("song.js", scene, timeout)
    answer["files"] = [base64.b64decode(file) for file in answer["files"]]
    return answer


class Wav:
    def __init__(self, file):
        with wave.open(io.BytesIO(file)) as sound:
            assert sound.getparams()[:3] == (2, 2, SAMPLE_RATE), sound.getparams()
            assert len(file) == 44 + 4 * sound.getnframes()
            self.seconds = sound.getnframes() / SAMPLE_RATE
            self.samples = array.array("h", sound.readframes(sound.getnframes()))
        self.peak = max(max(self.samples), -min(self.samples)) / 32767

    def between(self, start, end, channel=0):
        first, last = round(start * SAMPLE_RATE), round(end * SAMPLE_RATE)
        return [sample / 32767 for sample in self.samples[2 * first + channel:2 * last:2]]

    def loudness(self, start, end, channel=0):
        samples = self.between(start, end, channel)
        return math.sqrt(sum(sample * sample for sample in samples) / len(samples))

    def strength(self, pitch, start, end):
        """How loud a MIDI pitch is, through a window that keeps its neighbors out."""
        samples = self.between(start, end)
        turn = cmath.exp(2j * math.pi * 440 * 2 ** ((pitch - 69) / 12) / SAMPLE_RATE)
        total = 0
        for i, sample in enumerate(samples):
            total = total * turn + sample * math.sin(math.pi * i / len(samples)) ** 2
        return 4 * abs(total) / len(samples)


def notes_in_midi(file):
    """The second at which each note begins, and its pitch."""
    notes, seconds, beat, at = [], 0, 0, 22
    while at < len(file):
        ticks = 0
        while True:
            ticks, at = ticks * 128 + file[at] % 128, at + 1
            if file[at - 1] < 128:
                break
        seconds += beat * ticks / 96
        kind = file[at] // 16
        if kind == 9:
            notes.append((seconds, file[at + 1]))
        if file[at:at + 2] == b"\xff\x51":
            beat = int.from_bytes(file[at + 3:at + 6], "big") / 1e6
        at += {0xC: 2, 0xF: 3 + file[at + 2]}.get(kind, 3)
    return notes


def song_of(count, tempo, steps, parts, times=1):
    """A saved song of like passages. A part lists each note's pitch, first step and steps."""
    sheet = {
        "tempos": [tempo] * steps,
        "parts": [
            [voice, [{"from": 0, "to": 1, "toll": 1, "pitch": p, "start": s, "steps": n} for p, s, n in part]]
            for voice, part in parts.items()
        ],
    }
    passages = [{"id": i, "sheet": sheet, "times": times} for i in range(count)]
    return {"passages": passages, "next_id": count}


def pick(*rows):
    return [f"Pick phrase {row} for the song" for row in rows]


def play_until(row):
    return ["Play", [f"Replay phrase {row}", None], "Pause"]


TWO_TUNES = [
    *play_until(6), *pick(1, 3, 6, 6), ["Times to play passage 1", "2"],
    "Gruff in passage 2", "Move passage 2 earlier",
    "Tunes", "Two ways round", *play_until(9), *pick(9, 9),
]


class Song(unittest.TestCase):
    def test_both_files_have_the_same_notes_at_the_same_times(self):
        answer = save(steps=TWO_TUNES)
        notes, sound = notes_in_midi(answer["files"][0]), Wav(answer["files"][1])
        self.assertEqual(answer["onsets"], [], "making the WAV is silent")
        self.assertEqual(round(sound.seconds, 2), 24.55)
        self.assertEqual(len(notes), 44)
        self.assertEqual([(round(at, 2), pitch) for at, pitch in notes[-2:]], [(19.05, 69), (20.3, 64)])
        for at, pitch in notes:
            self.assertGreater(sound.strength(pitch, at, at + 0.2), 0.05, (at, pitch))
        for at, pitch in notes[-2:]:
            before = sound.strength(pitch, at - 0.04, at)
            self.assertGreater(sound.strength(pitch, at, at + 0.04), 3 * before)

        # Gruff is left out of the first passage, where his last note would be an E3.
        self.assertLess(sound.strength(52, 1.5, 1.7), AUDIBLE)

        # The last note is over by 21.8 seconds, so that's its echo, which has died by the end.
        self.assertGreater(sound.loudness(21.8, 22), 0)
        self.assertEqual(sound.loudness(24.4, 24.5), 0)
        self.assertTrue(0.2 < sound.peak < 0.99, sound.peak)

    # The flute hardly fades, and is panned to the right. Its note lasts for several takes.
    def test_a_long_note_is_held_without_a_break(self):
        answer = save(steps=[], song=song_of(1, 50, 20, {"harmony": [(69, 0, 16)]}))
        sound = Wav(answer["files"][1])
        levels = [sound.strength(69, at / 10, at / 10 + 0.1) for at in range(15, 95)]
        for level, after in zip(levels, levels[1:]):
            self.assertTrue(0.9 < after / level < 1.05, levels)
        self.assertLess(sound.loudness(10.5, 11), sound.loudness(9, 9.5) / 10)
        self.assertNotEqual(sound.between(1, 1.1, channel=0), sound.between(1, 1.1, channel=1))

    def test_five_minutes_are_saved_in_less_time_than_they_take_to_play(self):
        melody = [note for at in range(0, 120, 8) for note in [(67, at, 2), (72, at + 2, 4)]]
        answer = save(300, steps=["Play song"], song=song_of(1, 96, 120, {"melody": melody}, times=8))
        sound = Wav(answer["files"][1])
        self.assertEqual(sound.seconds, 303)
        self.assertGreater(sound.strength(72, 298.125, 298.3), 0.05)
        self.assertLess(answer["seconds"], 300)
        self.assertTrue(answer["onsets"], "the song plays on")

    def test_the_page_says_if_the_wav_cannot_be_made(self):
        answer = save(steps=[*play_until(1), *pick(1, 1)], tries=[False])
        self.assertEqual(len(answer["files"]), 1)
        self.assertEqual(answer["errors"], ["The WAV file couldn't be made.×"])


if __name__ == "__main__":
    unittest.main()
