#!/usr/bin/env python3
"""Shares and opens links in a browser that refuses to copy, or to store anything."""
import unittest

from support.built_page import visit
from support.songs import pick


def looks(steps, link="", blocks_storage=False):
    """Does the steps in a new profile, which starts at the link if there is one."""
    fragment = "".join(link.partition("#")[1:])
    return visit("strict_browser.js", {"steps": steps}, fragment=fragment, blocks_storage=blocks_storage)


class StrictBrowser(unittest.TestCase):
    def test_a_link_that_cannot_be_copied_is_shown_instead(self):
        shared, done = looks(["Tunes", "Two ways round", "Share", "look", "Done", "look"])
        self.assertEqual((shared["dialog"], shared["messages"]), (["Copy this link"], []))
        self.assertEqual((done["dialog"], done["messages"]), ([], []))

        [opened] = looks([4, "look"], shared["link"])
        self.assertEqual((opened["islands"], opened["tolls"]), (4, "1 1 5 4"))

    def test_a_link_opens_and_a_song_is_made_though_all_storage_is_blocked(self):
        [shared] = looks(["Tunes", "Two ways round", "Add an island", "Share", "look"])
        steps = [5, "look", "Play", "Pause", *pick(1, 1), "look"]
        opened, picked = looks(steps, shared["link"], blocks_storage=True)
        self.assertEqual((shared["has_storage"], opened["has_storage"]), (True, False))
        self.assertEqual((opened["islands"], opened["dialog"]), (5, []))
        self.assertEqual(picked["song"], ["0:03", "4 beats"])


unittest.main()
