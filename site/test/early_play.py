#!/usr/bin/env python3
"""A phrase that's played before the ledger has been read comes last, though the clock went back.

A page test can't press Play that soon, since each of its steps waits for the page to settle.
"""
from support.built_page import visit


def one_bridge(toll):
    return {
        "islands": [[0, {"x": 100, "y": 100}], [1, {"x": 300, "y": 100}]],
        "bridges": [[{"first": 0, "second": 1}, {"degree": 0, "starting_toll": toll}]],
        "goats": [["melody", {"home": 0, "pasture": 1}]],
    }


# The ledger lists the newest phrase's fare first.
fares = visit("early_play.js", {"fjords": [one_bridge(1), one_bridge(2)]})
assert fares == {"before": [], "after": ["2", "1"]}, fares
