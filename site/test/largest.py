#!/usr/bin/env python3
"""In the largest fjord, at the fastest tempo, the trolls relent for all four goats at once."""
from itertools import combinations

from support.built_page import visit

voices = ["melody", "bass", "harmony", "bells"]
fjord = {
    "islands": [[i, {"x": 100 + 200 * (i % 5), "y": 70 + 140 * (i // 5)}] for i in range(20)],
    "bridges": [
        [{"first": a, "second": b}, {"degree": (a + b) % 10, "length": "eighth"}]
        for a, b in combinations(range(20), 2)
    ],
    "goats": [[voice, {"home": 5 * i, "pasture": 5 * i + 4}] for i, voice in enumerate(voices)],
    "settings": {"tempo": 200, "greed": 9, "patience": 16},
}

theme = ["Theme, for 1 coin"]
variations = [f"Variation {number}, for 2 coins" for number in range(1, 13)]
parts = visit("largest.js", {"fjord": fjord, "phrases": 14})
assert parts == [theme + variations + theme] * 4, parts
