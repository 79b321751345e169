"""Spoils long drafts with more counts, and checks their audits, for the scripts that import it."""
import collections

from .server import expect, timed
from .studies import start_study, upload

# Each is a kind of draft, with its plan.
LONG_LIST = ("list", {"direct": 200, "unrelated": 200})
LONGEST_LIST = ("list", {"direct": 1000, "unrelated": 1000})
LONGEST_SET = ("set", {"targets": 1000, "distances": [1]})


def distances_from(starts, links, depth):
    """Returns a function that gives the distance from any of these words, or None if it's too far."""
    bits = {word: 1 << i for i, word in enumerate(starts)}
    within = [collections.defaultdict(int, bits)]  # By distance: the starts that reach each word.
    while len(within) <= depth and (len(within) == 1 or within[-1] != within[-2]):
        further = within[-1].copy()
        for cue, response in links:
            further[response] |= within[-1].get(cue, 0)
        within.append(further)
    return lambda start, end: next((d for d, by in enumerate(within) if by[end] & bits[start]), None)


def expected_problems(trials, distance):
    """More counts can only add paths, and a direct pair has no shorter one."""
    for at, trial in enumerate(trials):
        pair = trial["prime"], trial["target"]
        apart = [("related_control", *pair)] if trial["condition"] == "unrelated" else []
        if at > 0:
            before = trials[at - 1]["prime"], trials[at - 1]["target"]
            apart += [("related_neighbors", one, other) for one in before for other in pair]
        for kind, one, other in apart:
            for start, end in [(one, other), (other, one)]:
                if distance(start, end) is not None:
                    yield kind, start, end, distance(start, end)


def check_problems(draft, problems, links, depth):
    lists = [shown["trials"] for shown in draft.get("lists", [draft])]
    words = {trial[role] for trials in lists for trial in trials for role in ["prime", "target"]}
    distance = distances_from(words, links, depth)
    paths = [problem["words"] for problem in problems]
    found = [(each["kind"], path[0], path[-1], len(path) - 1) for each, path in zip(problems, paths)]
    assert found == [problem for trials in lists for problem in expected_problems(trials, distance)]
    assert all(link in links for path in paths for link in zip(path, path[1:]))


def check_spoiled_drafts(words, pilot, rest, depth, drafts, time_limit):
    """`time_limit` is given the time that the audit of one trial takes."""
    study = start_study(depth=depth, letters=1, percent=20, words=words, counts=pilot)
    single = expect(201, "POST", f"{study}/lists", {"direct": 1})
    drafted = [(kind, expect(201, "POST", f"{study}/{kind}s", plan)) for kind, plan in drafts]
    upload(study, rest)

    report, usual = timed(200, "GET", f"/lists/{single['id']}/problems")
    assert report["problems"] == []
    links = {(cue, response) for cue, response, _ in pilot + rest}
    for kind, draft in drafted:
        assert draft["shortfalls"] == []
        report, auditing = timed(200, "GET", f"/{kind}s/{draft['id']}/problems")
        refusal, freezing = timed(409, "POST", f"/{kind}s/{draft['id']}/freeze")
        taken = max(auditing, freezing)
        assert taken <= time_limit(usual), f"a {kind} took {taken:.0f} s, and one trial {usual:.0f} s"
        assert refusal["code"] == f"{kind}_has_problems"
        check_problems(draft, report["problems"], links, depth)
