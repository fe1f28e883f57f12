#!/usr/bin/env python3
"""What was built or picked just before the browser was killed is there on the next visit."""
from support.built_page import visits

found = visits(["", ""], "crash.js")
assert found == [[12, 0], [13, 1]], found
