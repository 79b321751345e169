#!/usr/bin/env python3
"""Checks that a hard plan is filled, or gets its shortfall, about as soon as a small plan."""
import random

from helpers.server import timed, with_server
from helpers.studies import start_study

WORDS, CUES, CHAINS = 400_000, 3_000, 500
EVERY_DISTANCE = {"direct": 1, "indirect": [{"distance": d, "count": 1} for d in range(2, 21)]}


def add_study(word_count, links, depth=20):
    """No two words have the same frequency, so none is a match for another."""
    words = ((f"w{i}", i) for i in range(word_count))
    counts = ((f"w{cue}", f"w{response}", 1) for cue, response in links)
    return start_study(depth=depth, letters=9, percent=0, words=words, counts=counts)


def missing_distances(study, plan):
    _, usual = timed(201, "POST", f"{study}/lists", {"direct": 1})
    draft, taken = timed(201, "POST", f"{study}/lists", plan)
    assert taken < 10 + 3 * usual, f"this plan took {taken:.0f} s, and one pair {usual:.0f} s"
    return [each.get("distance") for each in draft["shortfalls"]]


def run():
    pairs = add_study(WORDS, ((i, i + 1) for i in range(0, WORDS, 2)))
    assert missing_distances(pairs, EVERY_DISTANCE) == list(range(2, 21))
    assert missing_distances(pairs, {"direct": 1999, "unrelated": 1}) == [None]

    # Every direct pair ends in one word, which is related to every indirect pair. So no direct pair
    # fits, however often it's their turn. The middle words of the chains aren't in the word list.
    starts = range(1, 2 * CHAINS, 2)
    chains = [link for i in starts for link in [(i, -i), (-i, i + 1), (i + 1, 0)]]
    hub = add_study(WORDS, chains + [(i, 0) for i in range(2 * CHAINS + 1, WORDS // 10)], depth=2)
    plan = {"direct": 500, "indirect": [{"distance": 2, "count": CHAINS}]}
    assert missing_distances(hub, plan) == [1]

    # Most primes only match g words, which are related to every cue that could be their target. The
    # search has to see that before it tries those cues in every gap.
    words = [(f"p{i}", 10 if i < 5 else 100 + i % 50) for i in range(500)]
    words += [(f"t{i}", 1) for i in range(500)] + [(f"f{i}", 10) for i in range(4_000)]
    words += [(f"g{i}", 100 + i % 50) for i in range(20_000)]
    counts = [(f"p{i}", f"t{i}", 1) for i in range(500)]
    counts += [(word, f"x{word}", 1) for word, _ in words if word[0] == "f"]
    counts += [(word, "hub", 1) for word, _ in words if word[0] == "g"]
    counts += [("hub", word, 1) for word, _ in words if word[0] in "ft"]
    crowded = start_study(depth=2, letters=9, percent=0, words=words, counts=counts)
    assert missing_distances(crowded, {"direct": 500, "unrelated": 1500}) == []

    # As in real norms, every word is a few links from every other, so only one trial fits.
    rng = random.Random(1)
    dense = add_study(CUES, ((cue, rng.randrange(CUES)) for cue in range(CUES) for _ in range(100)))
    assert len(missing_distances(dense, EVERY_DISTANCE)) == 19


if __name__ == "__main__":
    with_server(run)
