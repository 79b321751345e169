#!/usr/bin/env python3
"""Checks how lists share out their control words, in a dense study the size of published norms."""
import collections
import functools

from helpers.published_norms import LETTERS, MIN_COUNT, PERCENT, generate, start_with_norms
from helpers.server import expect, with_server

DEPTH = 4


def relatives_in(counts):
    """Returns a function that gives the words within the depth of a word, and the word itself."""
    ahead, behind = collections.defaultdict(set), collections.defaultdict(set)
    for cue, response, count in counts:
        if count >= MIN_COUNT:
            ahead[cue].add(response)
            behind[response].add(cue)

    def reached(word, links):
        seen, ring = {word}, {word}
        for _ in range(DEPTH):
            ring = set().union(*(links[each] for each in ring)) - seen
            seen |= ring
        return seen

    return functools.lru_cache(8)(lambda word: reached(word, ahead) | reached(word, behind))


def check_shares(trials, frequencies, cues, relatives):
    def matches(control, prime):
        gap = abs(frequencies[control] - frequencies[prime])
        return abs(len(control) - len(prime)) <= LETTERS and 100 * gap <= PERCENT * frequencies[prime]

    pairs = [{trial["prime"], trial["target"]} for trial in trials]
    shares = collections.Counter(trial.get("matched_to") for trial in trials)
    primes = [trial["prime"] for trial in trials if trial["condition"] != "unrelated"]
    for at, trial in enumerate(trials):
        if trial["condition"] != "unrelated":
            continue
        poorer = [prime for prime in primes if shares[prime] <= shares[trial["matched_to"]] - 2]
        if not poorer:
            continue
        fitting = cues.difference(*pairs) | pairs[at]
        for word in set().union(*pairs[max(at - 1, 0) : at + 2]) - pairs[at]:
            fitting -= relatives(word)
        for control in fitting:
            if any(matches(control, prime) for prime in poorer):
                assert fitting <= relatives(control), f"{control} could take the place of {trial}"


def run():
    frequencies, counts = generate()
    study = start_with_norms(DEPTH, frequencies, counts)
    cues, relatives = {cue for cue, _, _ in counts}, relatives_in(counts)

    for unrelated in [40, 200]:
        plan = {"indirect": [{"distance": 2, "count": 40}], "unrelated": unrelated, "seed": 2}
        draft = expect(201, "POST", f"{study}/lists", plan)
        assert draft["shortfalls"] == []
        assert expect(200, "GET", f"/lists/{draft['id']}/problems")["problems"] == []
        check_shares(draft["trials"], frequencies, cues, relatives)


if __name__ == "__main__":
    with_server(run)
