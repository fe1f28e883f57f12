#!/usr/bin/env python3
"""Kills the browser, and starts it again at a shared link."""
import base64
import json
import unittest

from built_page import visits

FIVE_ISLANDS = {
    "islands": [[i, {"x": 200 + 150 * i, "y": 280}] for i in range(5)],
    "bridges": [],
    "goats": [],
    "settings": {},
}

LINK = "#fjord=" + base64.b64encode(json.dumps(FIVE_ISLANDS).encode()).decode()
QUESTION = "Replace your fjord with the one in this link?"

# Chromium writes a page's first save to disk after five seconds, and the next much later. The page
# takes a moment to make its own copy, and to bring that back.
ON_DISK, A_MOMENT = 8, 2


def after_a_crash(before, after):
    scene = {"before": [*before, A_MOMENT], "after": [A_MOMENT, *after]}
    return visits(["", LINK], "crash_link.js", scene)[1]


class KilledBrowser(unittest.TestCase):
    def test_a_link_asks_before_it_replaces_the_players_own_fjord(self):
        seen = after_a_crash(
            ["Tunes", "Open water", ON_DISK, *["Add an island"] * 6],
            ["look", "Replace it", A_MOMENT, "look", "reload", A_MOMENT, "look"],
        )
        self.assertEqual(seen, [[8, QUESTION], [5, "8 islands and 0 bridges"], [5]])

    def test_a_link_replaces_a_ready_made_piece_and_stays(self):
        seen = after_a_crash(["Tunes", "Round in the mist"], ["look", "reload", A_MOMENT, "look"])
        self.assertEqual(seen, [[5], [5]])


if __name__ == "__main__":
    unittest.main()
