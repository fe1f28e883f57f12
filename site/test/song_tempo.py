#!/usr/bin/env python3
"""Gives a song one tempo in the built page, and listens to its WAV file."""
import unittest

from support.songs import TWO_TUNES, notes_in_midi, save
from support.sound import read_wav


class SongTempo(unittest.TestCase):
    def test_both_files_follow_the_songs_tempo(self):
        answer = save(steps=[*TWO_TUNES, ["Song tempo", "88"]])
        notes, sound = notes_in_midi(answer["files"][0]), read_wav(answer["files"][1])
        self.assertEqual(sound.seconds, 33)
        self.assertEqual(len(notes), 44)
        for at, pitch in notes:
            self.assertGreater(sound.strength(pitch, at, at + 0.2), 0.05, (at, pitch))

        # Only Gruff sings below middle C.
        marks = [next(note for note in notes if note[1] < 60), *notes[-2:]]
        self.assertEqual([(round(at, 2), pitch) for at, pitch in marks], [(5.45, 36), (27.27, 69), (28.64, 64)])
        for at, pitch in marks:
            before = sound.strength(pitch, at - 0.04, at)
            self.assertGreater(sound.strength(pitch, at, at + 0.04), 3 * before)


unittest.main()
