#!/usr/bin/env python3
"""A link opens as it does after a normal close, however many saves a crash has taken."""
from support.built_page import visit
from support.links import LINK, QUESTION, link_to

# Each save, and what the link should show if that was the last: at first, and after a yes.
# Undo goes back to the ready-made piece that the page opened with.
SAVES = [
    ([link_to(2)], [[2, QUESTION], [5, "2 islands and 0 bridges"]]),
    ([link_to(3), "settle", "Replace it"], [[3, QUESTION], [5, "3 islands and 0 bridges"]]),
    (["Undo", "Undo"], [[5], [5]]),
]

wrong = []
for made in range(1, len(SAVES) + 1):
    for on_disk in range(made + 1):
        steps = []
        for number, (clicks, _) in enumerate(SAVES[:made], 1):
            steps += [*clicks, "settle", *["write to disk"] * (number == on_disk)]
        after = ["settle", "look", "Replace it", "settle", "look", "reload", "settle", "look"]
        seen = visit("crash_link.js", {"before": [*steps, "crash"], "after": after, "link": LINK})
        if seen != [*SAVES[made - 1][1], [5]]:
            wrong.append(f"with {on_disk} of {made} saves on disk, the page showed {seen}")

assert not wrong, "\n".join(wrong)
