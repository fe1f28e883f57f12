#!/usr/bin/env python3
"""Records the built page in Chromium, and checks what comes out of its loudspeaker.

A page test can only see the notes that are sent to the synthesizer. This hears what it makes of them.
"""
import unittest

from support.built_page import visit
from support.sound import AUDIBLE, Sound

SAMPLE_RATE = 16000

# The page sounds each note this many seconds after its step.
SLACK = 0.08


def record(fjord, seconds, presses=((0, "Play"),), stall=0):
    """The recording's times are in seconds from when the first note is due."""
    scene = {"fjord": fjord, "seconds": seconds, "presses": presses, "stall": stall}
    channels = visit("listen.js", {**scene, "sample_rate": SAMPLE_RATE})
    return Sound(channels, SAMPLE_RATE, ears=[0, 1], delay=SLACK)


def causeway(voices, bridges):
    """Four islands in a row, with a beat to each second. The bridges start from the goats' home."""
    return {
        "islands": [[i, {"x": 100 + 200 * i, "y": 100}] for i in range(4)],
        "bridges": [
            [{"first": i, "second": i + 1}, {"degree": degree, "length": length, "starting_toll": 1}]
            for i, (degree, length) in enumerate(bridges)
        ],
        "goats": [[voice, {"home": 0, "pasture": 3}] for voice in voices],
        "settings": {"scale": "meadow", "tempo": 60},
    }


# G4 for a second, C5 for half of one, and A4 for two.
TUNE = [(3, "quarter"), (5, "eighth"), (4, "half")]


class Listen(unittest.TestCase):
    def test_each_goat_is_heard_in_tune_and_in_time(self):
        for voice, pitch_in_each_step in {
            "melody": [67, 67, 72, 69, 69, 69, 69],
            "bass": [43, 43, 48, 45, 45, 45, 45],
            "harmony": [62, 62, 67, 64, 64, 64, 64],
            "bells": [79, 79, 84, 81, 81, 81, 81],
        }.items():
            with self.subTest(voice):
                sound = record(causeway([voice], TUNE), 4)
                self.assertEqual(sound.loudness(-SLACK, 0), 0)
                for start in [0, 1, 1.5]:
                    self.assertGreater(sound.loudness(start, start + 0.04), AUDIBLE)
                heard = [sound.pitch(step / 2, step / 2 + 0.3) for step in range(7)]
                self.assertEqual(heard, pitch_in_each_step)

    # The harmony's flute hardly fades by itself, so it shows when a note is ended.
    def test_a_note_is_held_until_the_goat_is_across(self):
        sound = record(causeway(["harmony"], TUNE), 5)
        self.assertGreater(sound.loudness(3.4, 3.5), sound.loudness(1.6, 1.7) / 3)
        self.assertLess(sound.loudness(3.9, 4.9), AUDIBLE)

    def test_pause_cuts_a_note_short_and_play_is_heard_after_it(self):
        presses = [(0, "Play"), (0.25, "Pause"), (2, "Play")]
        sound = record(causeway(["harmony"], TUNE), 3, presses)
        self.assertGreater(sound.loudness(0, 0.15), AUDIBLE)
        self.assertLess(sound.loudness(0.6, 1), AUDIBLE)
        self.assertGreater(sound.loudness(2.5, 2.8), AUDIBLE)
        self.assertEqual(sound.pitch(2.5, 2.8), 67)

    def test_after_a_stall_the_tune_carries_on_without_rushing(self):
        sound = record(causeway(["melody"], TUNE), 4, stall=2)
        self.assertEqual([sound.pitch(at, at + 0.3) for at in [0, 2.5, 3]], [67, 72, 69])

    def test_a_goat_with_no_route_makes_no_sound(self):
        self.assertEqual(record(causeway(["melody"], TUNE[:2]), 3).peak, 0)

    # A bridge plays as it's selected, so that's done well before the tune begins.
    def test_a_goat_that_loses_its_route_in_mid_note_falls_silent(self):
        presses = [(0, "Birch–Cairn"), (2, "Play"), (2.25, "Remove bridge")]
        sound = record(causeway(["harmony"], TUNE), 4, presses)
        self.assertGreater(sound.loudness(2, 2.15), AUDIBLE)
        self.assertLess(sound.loudness(2.6, 3), AUDIBLE)

    # The bass is the louder, so the harmony's pitch is the strongest only once the bass has stopped.
    def test_however_a_goat_is_stopped_its_note_ends_and_the_others_play_on(self):
        fjord = causeway(["bass", "harmony"], [(3, "whole"), *TUNE[1:]])
        fjord["goats"][1][1]["pasture"] = 1
        for button in ["Remove bridge", "Send Gruff away", "Mute Gruff"]:
            with self.subTest(button):
                presses = [(0, "Birch–Cairn"), (2, "Play"), (2.25, button), (3.25, "Undo")]
                sound = record(fjord, 7, presses)
                self.assertEqual([sound.pitch(2, 2.15), sound.pitch(2.4, 2.7)], [43, 62])
                self.assertGreater(sound.loudness(2.7, 3), AUDIBLE)

                # After Undo, a muted goat is heard at its next bridge. The others start over.
                at, pitch = (6, 48) if button == "Mute Gruff" else (4, 43)
                self.assertEqual(sound.pitch(at, at + 0.3), pitch)

    def test_four_goats_at_once_do_not_clip(self):
        sound = record(causeway(["melody", "bass", "harmony", "bells"], TUNE), 4)
        self.assertTrue(0.2 < sound.peak < 1, sound.peak)


unittest.main()
