#!/usr/bin/env python3
"""Drafts and freezes sets in a study the size of published norms, and checks them independently."""
import collections
import itertools

from helpers.published_norms import CUES, LETTERS, MIN_COUNT, PERCENT, generate, start_with_norms
from helpers.server import expect, timed, with_server
from helpers.studies import put_words

DEPTH = 2


def check_set(frozen, frequencies, counts):
    cues, links = {cue for cue, _, _ in counts}, collections.defaultdict(set)
    for cue, response, count in counts:
        if count >= MIN_COUNT:
            links[cue].add(response)

    def distance(start, end):
        if end in links[start]:
            return 1
        return 2 if any(end in links[word] for word in links[start]) else DEPTH + 1

    def are_unrelated(one, other):
        return min(distance(one, other), distance(other, one)) > DEPTH

    items, plan = frozen["items"], frozen["plan"]
    conditions = sorted(plan["distances"]) + [None]
    words = {word for item in items for word in [item["target"], *item["primes"]]}
    assert len(words) == plan["targets"] * (1 + len(conditions))
    for item in items:
        *primes, control = item["primes"]
        assert {control, item["target"]} <= cues and are_unrelated(control, item["target"])
        for prime in primes:
            assert abs(len(control) - len(prime)) <= LETTERS
            assert 100 * abs(frequencies[control] - frequencies[prime]) <= PERCENT * frequencies[prime]

    assert len(frozen["lists"]) == len(conditions)
    for j, shown in enumerate(frozen["lists"]):
        rows = [(trial["prime"], trial["target"], trial.get("distance")) for trial in shown["trials"]]
        rotated = [(item, (i + j) % len(conditions)) for i, item in enumerate(items)]
        expected = [(item["primes"][c], item["target"], conditions[c]) for item, c in rotated]
        assert sorted(rows) == sorted(expected)
        for _, run in itertools.groupby(row[2] for row in rows):
            assert len(list(run)) <= plan["max_run"]
        for first, second in zip(rows, rows[1:]):
            assert all(are_unrelated(one, other) for one in first[:2] for other in second[:2])
        for trial, (prime, target, steps) in zip(shown["trials"], rows):
            if steps is not None:
                path = trial["path"]
                assert distance(prime, target) == steps <= distance(target, prime)
                assert (path[0], path[-1], len(path)) == (prime, target, steps + 1)
                assert all(response in links[cue] for cue, response in zip(path, path[1:]))


def run():
    frequencies, counts = generate()
    study = start_with_norms(DEPTH, frequencies, counts)
    _, usual = timed(201, "POST", f"{study}/lists", {"direct": 60, "unrelated": 60})

    def draft_promptly(plan):
        draft, taken = timed(201, "POST", f"{study}/sets", plan)
        assert taken < 10 + 3 * usual, f"a set took {taken:.0f} s, and a list {usual:.0f} s"
        return draft

    for plan in [{"targets": 120, "distances": [1, 2]}, {"targets": 1000, "distances": [2]}]:
        draft = draft_promptly(plan)
        assert draft["shortfalls"] == []
        check_set(expect(200, "POST", f"/sets/{draft['id']}/freeze"), frequencies, counts)

    # With so few words, a set can't be full, and every target has to be tried.
    put_words(study, list(frequencies.items())[:CUES:5])
    short = draft_promptly({"targets": 666, "distances": [1, 2]})
    assert short["items"] and short["shortfalls"] == [{"wanted": 666, "found": len(short["items"])}]


if __name__ == "__main__":
    with_server(run)
