"""Runs the built server and calls it, for the scripts in test/ and slow/."""
import json
import os
import subprocess
import sys
import time
import urllib.error
import urllib.request

ADMIN = "the admin's token for this script"


def call(method, path, body=None):
    is_csv = isinstance(body, str)
    request = urllib.request.Request(
        f"http://127.0.0.1:{os.environ['PORT']}{path}",
        method=method,
        data=None if body is None else (body if is_csv else json.dumps(body)).encode(),
        headers={
            "authorization": f"Bearer {ADMIN}",
            "content-type": "text/csv" if is_csv else "application/json",
        },
    )
    started = time.monotonic()
    try:
        reply = urllib.request.urlopen(request, timeout=330)
    except urllib.error.HTTPError as refusal:
        reply = refusal
    text = reply.read()
    print(f"{method} {path}: {reply.status} in {time.monotonic() - started:.1f} s", flush=True)
    return reply.status, text


def expect(status, method, path, body=None):
    actual, text = call(method, path, body)
    assert actual == status, text
    return json.loads(text) if text else None


def timed(*request):
    """Takes what `expect` does, and returns the reply with the seconds that it took."""
    started = time.monotonic()
    return expect(*request), time.monotonic() - started


def wait_until_ready():
    for _ in range(300):
        try:
            return call("GET", "/healthz")
        except OSError:
            time.sleep(0.1)
    sys.exit("the server didn't start")


def with_server(scene):
    server = subprocess.Popen([os.environ["PROGRAM"]], env={**os.environ, "ADMIN_TOKEN": ADMIN})
    try:
        wait_until_ready()
        scene()
    finally:
        server.terminate()
        server.wait()
