#!/usr/bin/env python3
"""Takes a study with the most rows allowed through the built server, and checks its frozen list."""
import collections
import random
from concurrent.futures import ThreadPoolExecutor

from helpers.server import expect, with_server
from helpers.studies import start_study, upload

DEPTH, MIN_COUNT, PERCENT = 3, 5, 10
WORDS, CUES, RESPONSES_PER_CUE = 1_000_000, 20_000, 100
PLAN = {
    "direct": 400,
    "indirect": [{"distance": 2, "count": 300}, {"distance": 3, "count": 300}],
    "unrelated": 1000,
}


def generate():
    """As in real norms, a few words are everyone's response, and most responses are given once."""
    rng = random.Random(1)
    frequencies = {f"w{i}": 1 + 10_000_000 // (i + 10) for i in range(WORDS)}
    counts = [
        (f"w{cue}", f"w{int(5 * CUES * rng.random() ** 4)}", 1 + 40 // rank)
        for cue in range(CUES)
        for rank in range(1, RESPONSES_PER_CUE + 1)
    ]
    return frequencies, counts


def check_list(trials, frequencies, counts):
    totals, links = collections.Counter(), collections.defaultdict(set)
    for cue, response, count in counts:
        totals[cue, response] += count
        if totals[cue, response] >= MIN_COUNT:
            links[cue].add(response)

    def distance(start, end):
        reached = {start}
        for steps in range(1, DEPTH + 1):
            reached = reached.union(*(links[word] for word in reached))
            if end in reached:
                return steps
        return DEPTH + 1

    def are_unrelated(one, other):
        return min(distance(one, other), distance(other, one)) > DEPTH

    pairs = [(trial["prime"], trial["target"]) for trial in trials]
    assert len({word for pair in pairs for word in pair}) == 2 * len(trials)
    for first, second in zip(pairs, pairs[1:]):
        assert all(are_unrelated(one, other) for one in first for other in second)

    cues = {cue for cue, _, count in counts if count >= 1}
    related_primes = {trial["prime"] for trial in trials if trial["condition"] != "unrelated"}
    for trial, (prime, target) in zip(trials, pairs):
        if trial["condition"] == "unrelated":
            ideal = trial["matched_to"]
            assert are_unrelated(prime, target) and ideal in related_primes
            assert prime in cues and target in cues
            assert len(prime) == len(ideal)
            assert 100 * abs(frequencies[prime] - frequencies[ideal]) <= PERCENT * frequencies[ideal]
        else:
            path = trial["path"]
            assert distance(prime, target) == trial["distance"] <= distance(target, prime)
            assert (path[0], path[-1], len(path)) == (prime, target, trial["distance"] + 1)
            assert all(response in links[cue] for cue, response in zip(path, path[1:]))


def strike_at_once(draft):
    """Strikes three unrelated pairs, and returns their targets."""
    path = f"/lists/{draft['id']}"
    words = [trial["target"] for trial in draft["trials"] if trial["condition"] == "unrelated"][:3]
    with ThreadPoolExecutor(len(words)) as pool:
        list(pool.map(lambda word: expect(200, "POST", f"{path}/strike", {"word": word}), words))

    assert expect(200, "GET", path)["trials"] == without(words, draft["trials"])
    return words


def without(targets, trials):
    return [trial for trial in trials if trial["target"] not in targets]


def run_study():
    frequencies, counts = generate()
    words = frequencies.items()
    study = start_study(depth=DEPTH, min_count=MIN_COUNT, letters=0, percent=PERCENT, words=words)
    upload_id = upload(study, counts)["id"]
    upload(study, [("te", "veel", 1)], status=409)
    repeat = upload(study, reversed(counts), status=409)
    assert repeat["code"] == "already_uploaded", repeat

    draft = expect(201, "POST", f"{study}/lists", PLAN)
    twin = expect(201, "POST", f"{study}/lists", PLAN)
    assert twin["trials"] == draft["trials"]
    struck = strike_at_once(twin)
    assert expect(200, "GET", f"/lists/{draft['id']}/problems")["problems"] == []
    frozen = expect(200, "POST", f"/lists/{draft['id']}/freeze")
    expect(204, "DELETE", f"{study}/uploads/{upload_id}")

    found = collections.Counter(trial.get("distance") for trial in frozen["trials"])
    assert found == {1: 400, 2: 300, 3: 300, None: 1000} and frozen["shortfalls"] == [], found
    check_list(frozen["trials"], frequencies, counts)
    check_list(without(struck, frozen["trials"]), frequencies, counts)


if __name__ == "__main__":
    with_server(run_study)
