#!/usr/bin/env python3
"""Checks that long drafts are audited about as soon as one trial, in studies of several shapes."""
import random

from helpers.server import with_server
from helpers.spoiling import LONGEST_LIST, LONGEST_SET, check_spoiled_drafts

CUES, RESPONSES_PER_CUE = 8_000, 60


def run():
    rng = random.Random(1)
    shapes = [
        # Nearly every word is close to every other, and a few are everyone's response.
        (5, lambda: int(2 * CUES * rng.random() ** 3), LONGEST_LIST),
        # The depth is the greatest allowed, and nothing leads to half of the cues.
        (20, lambda: rng.randrange(CUES // 2, 3 * CUES // 2), LONGEST_SET),
    ]
    words = [(f"w{i}", 10) for i in range(2 * CUES)]
    for depth, response, draft in shapes:
        pilot = [(f"w{cue}", f"w{response()}", 1) for cue in range(CUES)]
        rest = [(f"w{cue}", f"w{response()}", 1) for cue in list(range(CUES)) * RESPONSES_PER_CUE]
        check_spoiled_drafts(words, pilot, rest, depth, [draft], lambda usual: 5 + 3 * usual)


if __name__ == "__main__":
    with_server(run)
