#!/usr/bin/env python3
"""Saves WAV files from the built page with no network, or too little memory."""
import unittest

from song import AUDIBLE, Wav, pick, play_until, save

FIRST_PHRASE = ["Tunes", "Two ways round", *play_until(1), *pick(1, 1)]


class SongTrouble(unittest.TestCase):
    def test_a_wav_is_made_offline(self):
        answer = save(steps=FIRST_PHRASE, is_offline=True)
        self.assertEqual(answer["errors"], [])
        sound = Wav(answer["files"][1])
        self.assertEqual(sound.seconds, 5.5)
        self.assertGreater(sound.strength(67, 0, 0.2), 0.05)
        self.assertLess(sound.strength(72, 0.425, 0.625), AUDIBLE)
        self.assertGreater(sound.strength(72, 0.625, 0.825), 0.05)

        # The last note has rung out by 2.8 seconds, so that's its echo.
        self.assertGreater(sound.loudness(2.8, 3), 0)

    def test_no_error_is_left_once_the_next_wav_is_made(self):
        answer = save(steps=FIRST_PHRASE, tries=[False, True])
        self.assertEqual((len(answer["files"]), answer["errors"]), (2, []))


if __name__ == "__main__":
    unittest.main()
