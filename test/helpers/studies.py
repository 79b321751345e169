"""Starts studies on the built server, and sends their files."""
from .server import expect


def as_csv(header, rows):
    return "\n".join([header] + [",".join(map(str, row)) for row in rows])


def put_words(study, words):
    """Each of the words is a (word, frequency)."""
    expect(200, "PUT", f"{study}/words", as_csv("word,frequency", words))


def upload(study, counts, status=201):
    """Each of the counts is a (cue, response, count). Returns the reply."""
    return expect(status, "POST", f"{study}/uploads", as_csv("cue,response,count", counts))


def start_study(*, depth, letters, percent, min_count=1, words=None, counts=None):
    """Returns the new study's address. `letters` and `percent` are its two tolerances."""
    criteria = {
        "depth": depth,
        "min_count": min_count,
        "length_tolerance": letters,
        "frequency_tolerance_percent": percent,
    }
    study_id = expect(201, "POST", "/studies", {"name": "Proef", "criteria": criteria})["id"]
    study = f"/studies/{study_id}"
    if words is not None:
        put_words(study, words)
    if counts is not None:
        upload(study, counts)
    return study
