#!/usr/bin/env python3
"""Saves WAV files from the built page with no network, or too little memory."""
import random
import unittest

from support.songs import pick, play_until, save, song_of
from support.sound import AUDIBLE, read_wav

FIRST_PHRASE = ["Tunes", "Two ways round", *play_until(1), *pick(1, 1)]


class SongTrouble(unittest.TestCase):
    def test_a_wav_is_made_offline(self):
        answer = save(steps=FIRST_PHRASE, is_offline=True)
        self.assertEqual(answer["errors"], [])
        sound = read_wav(answer["files"][1])
        self.assertEqual(sound.seconds, 5.5)
        self.assertGreater(sound.strength(67, 0, 0.2), 0.05)
        self.assertLess(sound.strength(72, 0.425, 0.625), AUDIBLE)
        self.assertGreater(sound.strength(72, 0.625, 0.825), 0.05)

        # The last note has rung out by 2.8 seconds, so that's its echo.
        self.assertGreater(sound.loudness(2.8, 3), 0)

    def test_no_error_is_left_once_the_next_wav_is_made(self):
        answer = save(steps=FIRST_PHRASE, tries=[False, True])
        self.assertEqual((len(answer["files"]), answer["errors"]), (2, []))

    # The first song is quiet, and the second is loud enough to be turned down.
    def test_the_network_makes_no_difference_to_either_file(self):
        dice = random.Random(1)
        for voices in [["harmony"], ["melody", "bass", "harmony", "bells"]]:
            parts = {voice: [(dice.choice([60, 72]), at, 1) for at in range(32)] for voice in voices}
            song = song_of(1, 200, 32, parts)
            online, offline = (save(steps=[], song=song, is_offline=it) for it in [False, True])
            self.assertEqual(offline["errors"], [])
            self.assertEqual(online["files"][0], offline["files"][0])
            sounds = [read_wav(answer["files"][1]).channels for answer in [online, offline]]

            # The browser adds its sounds up in any order, so a sample can be rounded either way.
            for channels in zip(*sounds):
                self.assertLessEqual(max(abs(a - b) for a, b in zip(*channels, strict=True)), 1)

    def test_an_error_shows_just_while_the_latest_try_has_failed(self):
        tries = [False, False, True, True, False, True]
        expected = [
            {"stale": 0, "errors": int(not has_memory), "wavs": sum(tries[:i + 1])}
            for i, has_memory in enumerate(tries)
        ]
        for is_offline in [False, True]:
            answer = save(steps=FIRST_PHRASE, tries=tries, is_offline=is_offline)
            self.assertEqual(answer["tries"], expected)


unittest.main()
