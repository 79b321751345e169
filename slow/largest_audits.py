#!/usr/bin/env python3
"""Audits the longest drafts, once a study with the most rows allowed has spoiled them.

This takes minutes, so the gate doesn't run it. After `stet build`:

    PROGRAM=tmp/main PORT=8080 DATA=$(mktemp -d) kit/bin/with-database slow/largest_audits.py
"""
import pathlib
import random
import sys

sys.path.insert(0, str(pathlib.Path(__file__).resolve().parent.parent / "test"))
from helpers.server import with_server
from helpers.spoiling import LONG_LIST, LONGEST_LIST, LONGEST_SET, check_spoiled_drafts


def run():
    rng = random.Random(1)
    words = [(f"w{i}", 1 + 10**6 // (i + 10)) for i in range(100_000)]
    rows = [
        (f"w{cue}", f"w{int(100_000 * rng.random() ** 3)}", 1 + 40 // rank)
        for cue in range(20_000)
        for rank in range(1, 101)
    ]
    rest = [row for i, row in enumerate(rows) if i % 20]
    drafts = [LONG_LIST, LONGEST_LIST, LONGEST_SET]
    check_spoiled_drafts(
        words, rows[::20], rest, depth=4, drafts=drafts, time_limit=lambda usual: 4 * usual
    )


if __name__ == "__main__":
    with_server(run)
