#!/usr/bin/env python3
"""Makes large changes to one study while colleagues make small ones to theirs.

In a scene a statement takes no time, so only the built server has long transactions.
"""
import os
from concurrent.futures import ThreadPoolExecutor

from server import as_csv, expect, with_server

ROWS = 400_000


def add_study():
    criteria = {"depth": 2, "length_tolerance": 0, "frequency_tolerance_percent": 10}
    study_id = expect(201, "POST", "/studies", {"name": "Druk", "criteria": criteria})["id"]
    return f"/studies/{study_id}"


def put_words(study, size=2):
    rows = ((f"w{i}", 1) for i in range(size))
    expect(200, "PUT", f"{study}/words", as_csv("word,frequency", rows))


def add_counts(study, size=2):
    rows = (("w0", f"w{i}", 1) for i in range(size))
    return expect(201, "POST", f"{study}/uploads", as_csv("cue,response,count", rows))["id"]


def beside_colleagues(work, chores):
    """Each chore is repeated on a study of its own, until the work ends. All have to succeed."""
    studies = [add_study() for _ in chores]
    with ThreadPoolExecutor(1 + len(chores)) as pool:
        large = pool.submit(work, add_study())

        def repeat(chore, study):
            while not large.done():
                chore(study)

        list(pool.map(repeat, chores, studies))
        large.result()


def run():
    beside_colleagues(lambda study: add_counts(study, ROWS), [put_words])


if __name__ == "__main__":
    # Postgres scans a small table once it has analyzed it. This has it do so from the start.
    joiner = "&" if "?" in os.environ["DATABASE_URL"] else "?"
    os.environ["DATABASE_URL"] += joiner + "options=-c%20random_page_cost%3D100"
    with_server(run)
