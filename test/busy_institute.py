#!/usr/bin/env python3
"""Makes large changes to one study while colleagues make small ones to theirs.

In a scene a statement takes no time, so only the built server has long transactions.
"""
import os
import time
from concurrent.futures import ThreadPoolExecutor

from helpers.server import expect, with_server
from helpers.studies import put_words, start_study, upload

ROWS = 400_000


def add_study():
    return start_study(depth=2, letters=0, percent=10)


def replace_words(study, size=2):
    put_words(study, ((f"w{i}", 1) for i in range(size)))


def add_counts(study, size=2):
    return upload(study, (("w0", f"w{i}", 1) for i in range(size)))["id"]


def take_to_the_end(study):
    """Makes every kind of write to a study."""
    replace_words(study)
    upload_id = add_counts(study)
    list_id = expect(201, "POST", f"{study}/lists", {"direct": 1})["id"]
    expect(200, "POST", f"/lists/{list_id}/freeze")
    expect(204, "DELETE", f"{study}/uploads/{upload_id}")


def beside_colleague(work, chore):
    """The chore is repeated on another study until the work ends. All of it has to succeed."""
    other_study = add_study()
    with ThreadPoolExecutor() as pool:
        large = pool.submit(work, add_study(), ROWS)
        while not large.done():
            chore(other_study)
            time.sleep(0.05)
        large.result()


def run():
    for work in [add_counts, replace_words]:
        for chore in [replace_words, take_to_the_end]:
            beside_colleague(work, chore)


if __name__ == "__main__":
    # Postgres scans a small table once it has analyzed it. This has it do so from the start.
    joiner = "&" if "?" in os.environ["DATABASE_URL"] else "?"
    os.environ["DATABASE_URL"] += joiner + "options=-c%20random_page_cost%3D100"
    with_server(run)
