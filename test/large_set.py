#!/usr/bin/env python3
"""Drafts and freezes sets in a study the size of published norms, and checks them independently."""
import collections
import itertools
import random
import time

from server import as_csv, expect, with_server

DEPTH, MIN_COUNT, LETTERS, PERCENT = 2, 3, 1, 20
WORDS, CUES, RESPONSES_PER_CUE = 40_000, 12_000, 300


def generate():
    """Most words are linked from a handful of cues, and the commonest from hundreds."""
    rng = random.Random(1)
    words = [f"w{i}" + "e" * rng.randrange(8) for i in range(WORDS)]
    frequencies = {word: 1 + 1_000_000 // (i + 10) for i, word in enumerate(words)}
    popularity = list(itertools.accumulate(1 / (i + 60) for i in range(WORDS)))
    strength = list(itertools.accumulate(1 / rank for rank in range(1, 121)))
    counts = []
    for cue in words[:CUES]:
        associates = rng.choices(words, cum_weights=popularity, k=len(strength))
        given = rng.choices(associates, cum_weights=strength, k=RESPONSES_PER_CUE)
        counts += [(cue, response, count) for response, count in collections.Counter(given).items()]
    return frequencies, counts


def check_set(frozen, frequencies, counts):
    cues, links = {cue for cue, _, _ in counts}, collections.defaultdict(set)
    for cue, response, count in counts:
        if count >= MIN_COUNT:
            links[cue].add(response)

    def distance(start, end):
        if end in links[start]:
            return 1
        return 2 if any(end in links[word] for word in links[start]) else DEPTH + 1

    def are_unrelated(one, other):
        return min(distance(one, other), distance(other, one)) > DEPTH

    items, plan = frozen["items"], frozen["plan"]
    conditions = sorted(plan["distances"]) + [None]
    words = {word for item in items for word in [item["target"], *item["primes"]]}
    assert len(words) == plan["targets"] * (1 + len(conditions))
    for item in items:
        *primes, control = item["primes"]
        assert {control, item["target"]} <= cues and are_unrelated(control, item["target"])
        for prime in primes:
            assert abs(len(control) - len(prime)) <= LETTERS
            assert 100 * abs(frequencies[control] - frequencies[prime]) <= PERCENT * frequencies[prime]

    assert len(frozen["lists"]) == len(conditions)
    for j, shown in enumerate(frozen["lists"]):
        rows = [(trial["prime"], trial["target"], trial.get("distance")) for trial in shown["trials"]]
        rotated = [(item, (i + j) % len(conditions)) for i, item in enumerate(items)]
        expected = [(item["primes"][c], item["target"], conditions[c]) for item, c in rotated]
        assert sorted(rows) == sorted(expected)
        for _, run in itertools.groupby(row[2] for row in rows):
            assert len(list(run)) <= plan["max_run"]
        for first, second in zip(rows, rows[1:]):
            assert all(are_unrelated(one, other) for one in first[:2] for other in second[:2])
        for trial, (prime, target, steps) in zip(shown["trials"], rows):
            if steps is not None:
                path = trial["path"]
                assert distance(prime, target) == steps <= distance(target, prime)
                assert (path[0], path[-1], len(path)) == (prime, target, steps + 1)
                assert all(response in links[cue] for cue, response in zip(path, path[1:]))


def timed_draft(path, plan):
    started = time.monotonic()
    return expect(201, "POST", path, plan), time.monotonic() - started


def run():
    frequencies, counts = generate()
    criteria = {
        "depth": DEPTH,
        "min_count": MIN_COUNT,
        "length_tolerance": LETTERS,
        "frequency_tolerance_percent": PERCENT,
    }
    study_id = expect(201, "POST", "/studies", {"name": "Normen", "criteria": criteria})["id"]
    study = f"/studies/{study_id}"
    expect(200, "PUT", f"{study}/words", as_csv("word,frequency", frequencies.items()))
    expect(201, "POST", f"{study}/uploads", as_csv("cue,response,count", counts))
    _, usual = timed_draft(f"{study}/lists", {"direct": 60, "unrelated": 60})

    def draft_promptly(plan):
        draft, taken = timed_draft(f"{study}/sets", plan)
        assert taken < 10 + 3 * usual, f"a set took {taken:.0f} s, and a list {usual:.0f} s"
        return draft

    for plan in [{"targets": 120, "distances": [1, 2]}, {"targets": 1000, "distances": [2]}]:
        draft = draft_promptly(plan)
        assert draft["shortfalls"] == []
        check_set(expect(200, "POST", f"/sets/{draft['id']}/freeze"), frequencies, counts)

    # With so few words, a set can't be full, and every target has to be tried.
    few_words = list(frequencies.items())[:CUES:5]
    expect(200, "PUT", f"{study}/words", as_csv("word,frequency", few_words))
    short = draft_promptly({"targets": 666, "distances": [1, 2]})
    assert short["items"] and short["shortfalls"] == [{"wanted": 666, "found": len(short["items"])}]


if __name__ == "__main__":
    with_server(run)
