#!/usr/bin/env python3
"""What was built just before the browser was killed is there on the next visit."""
from built_page import visits

islands_found = visits(2, "crash.js")
assert islands_found == [12, 13], islands_found
