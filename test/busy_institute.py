#!/usr/bin/env python3
"""Makes large changes to one study while colleagues make small ones to theirs.

In a scene a statement takes no time, so only the built server has long transactions.
"""
import os
import time
from concurrent.futures import ThreadPoolExecutor

from server import as_csv, expect, with_server

ROWS = 400_000


def add_study():
    criteria = {"depth": 2, "length_tolerance": 0, "frequency_tolerance_percent": 10}
    study_id = expect(201, "POST", "/studies", {"name": "Druk", "criteria": criteria})["id"]
    return f"/studies/{study_id}"


def put_words(study, size=2):
    rows = ((f"w{i}", 1) for i in range(size))
    expect(200, "PUT", f"{study}/words", as_csv("word,frequency", rows))


def add_counts(study, size=2):
    rows = (("w0", f"w{i}", 1) for i in range(size))
    return expect(201, "POST", f"{study}/uploads", as_csv("cue,response,count", rows))["id"]


def take_to_the_end(study):
    """Makes every kind of write to a study."""
    put_words(study)
    upload_id = add_counts(study)
    list_id = expect(201, "POST", f"{study}/lists", {"direct": 1})["id"]
    expect(200, "POST", f"/lists/{list_id}/freeze")
    expect(204, "DELETE", f"{study}/uploads/{upload_id}")


def beside_colleague(work, chore):
    """The chore is repeated on another study until the work ends. All of it has to succeed."""
    other_study = add_study()
    with ThreadPoolExecutor() as pool:
        large = pool.submit(work, add_study(), ROWS)
        while not large.done():
            chore(other_study)
            time.sleep(0.05)
        large.result()


def run():
    for work in [add_counts, put_words]:
        for chore in [put_words, take_to_the_end]:
            beside_colleague(work, chore)


if __name__ == "__main__":
    # Postgres scans a small table once it has analyzed it. This has it do so from the start.
    joiner = "&" if "?" in os.environ["DATABASE_URL"] else "?"
    os.environ["DATABASE_URL"] += joiner + "options=-c%20random_page_cost%3D100"
    with_server(run)
