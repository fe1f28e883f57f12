#!/usr/bin/env python3
"""Kills the browser, and starts it again at a shared link."""
import unittest

from support.built_page import visits
from support.links import LINK, QUESTION

# Chromium writes a page's first save to disk after five seconds, and the next much later.
ON_DISK = 8


def after_a_crash(before, after):
    scene = {"before": [*before, "settle"], "after": ["settle", *after]}
    return visits(["", LINK], "crash_link.js", scene)[1]


class KilledBrowser(unittest.TestCase):
    def test_a_link_asks_before_it_replaces_the_players_own_fjord(self):
        seen = after_a_crash(
            ["Tunes", "Open water", ON_DISK, *["Add an island"] * 6],
            ["look", "Replace it", "settle", "look", "reload", "settle", "look"],
        )
        self.assertEqual(seen, [[8, QUESTION], [5, "8 islands and 0 bridges"], [5]])

    def test_a_link_replaces_a_ready_made_piece_and_stays(self):
        seen = after_a_crash(["Tunes", "Round in the mist"], ["look", "reload", "settle", "look"])
        self.assertEqual(seen, [[5], [5]])


unittest.main()
