#!/usr/bin/env python3
"""Saves songs from the built page in Chromium, and listens to their WAV files."""
import unittest

from support.songs import TWO_TUNES, notes_in_midi, pick, play_until, save, song_of
from support.sound import AUDIBLE, read_wav


class Song(unittest.TestCase):
    def test_both_files_have_the_same_notes_at_the_same_times(self):
        answer = save(steps=TWO_TUNES)
        notes, sound = notes_in_midi(answer["files"][0]), read_wav(answer["files"][1])
        self.assertEqual(answer["onsets"], [], "making the WAV is silent")
        self.assertEqual(round(sound.seconds, 2), 24.55)
        self.assertEqual(len(notes), 44)
        self.assertEqual([(round(at, 2), pitch) for at, pitch in notes[-2:]], [(19.05, 69), (20.3, 64)])
        for at, pitch in notes:
            self.assertGreater(sound.strength(pitch, at, at + 0.2), 0.05, (at, pitch))
        for at, pitch in notes[-2:]:
            before = sound.strength(pitch, at - 0.04, at)
            self.assertGreater(sound.strength(pitch, at, at + 0.04), 3 * before)

        # Gruff is left out of the first passage, where his last note would be an E3.
        self.assertLess(sound.strength(52, 1.5, 1.7), AUDIBLE)

        # The last note is over by 21.8 seconds, so that's its echo, which has died by the end.
        self.assertGreater(sound.loudness(21.8, 22), 0)
        self.assertEqual(sound.loudness(24.4, 24.5), 0)
        self.assertTrue(0.2 < sound.peak < 0.99, sound.peak)

    # The flute hardly fades, and is panned to the right. Its note lasts for several takes.
    def test_a_long_note_is_held_without_a_break(self):
        answer = save(steps=[], song=song_of(1, 50, 20, {"harmony": [(69, 0, 16)]}))
        sound = read_wav(answer["files"][1])
        levels = [sound.strength(69, at / 10, at / 10 + 0.1) for at in range(15, 95)]
        for level, after in zip(levels, levels[1:]):
            self.assertTrue(0.9 < after / level < 1.05, levels)
        self.assertLess(sound.loudness(10.5, 11), sound.loudness(9, 9.5) / 10)
        self.assertNotEqual(sound.between(1, 1.1, ears=[0]), sound.between(1, 1.1, ears=[1]))

    def test_five_minutes_are_saved_in_less_time_than_they_take_to_play(self):
        melody = [note for at in range(0, 120, 8) for note in [(67, at, 2), (72, at + 2, 4)]]
        answer = save(300, steps=["Play song"], song=song_of(1, 96, 120, {"melody": melody}, times=8))
        sound = read_wav(answer["files"][1])
        self.assertEqual(sound.seconds, 303)
        self.assertGreater(sound.strength(72, 298.125, 298.3), 0.05)
        self.assertLess(answer["seconds"], 300)
        self.assertTrue(answer["onsets"], "the song plays on")

    def test_the_page_says_if_the_wav_cannot_be_made(self):
        answer = save(steps=[*play_until(1), *pick(1, 1)], tries=[False])
        self.assertEqual(len(answer["files"]), 1)
        self.assertEqual(answer["errors"], ["The WAV file couldn't be made.×"])


unittest.main()
