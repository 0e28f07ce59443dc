#!/usr/bin/env python3
"""Shuts out a director whose script never stops writing, on the built server."""
import json
import os
import subprocess
import threading
import time
import urllib.error
import urllib.request
from concurrent.futures import ThreadPoolExecutor

ADMIN_TOKEN = "the-admin-token-for-this-script"
WRITERS = 8


def call(method, path, body=None, token=ADMIN_TOKEN):
    request = urllib.request.Request(
        os.environ["URL"] + path,
        data=None if body is None else json.dumps(body).encode(),
        headers={"authorization": f"Bearer {token}", "content-type": "application/json"},
        method=method,
    )
    try:
        with urllib.request.urlopen(request, timeout=60) as reply:
            return reply.status, json.load(reply)
    except urllib.error.HTTPError as refusal:
        return refusal.code, json.load(refusal)


def wait_for_server():
    for _ in range(300):
        try:
            return call("GET", "/me")
        except OSError:
            time.sleep(0.1)
    raise SystemExit("the server didn't start")


def issue(id):
    status, reply = call("POST", f"/accounts/{id}/token")
    assert status == 201, reply
    return reply["token"]


def piece_count():
    count, after = 0, ""
    while True:
        page = call("GET", f"/pieces?limit=100&after={after}")[1]
        count += len(page["items"])
        if not (after := page.get("next")):
            return count


def shut_out(id, renews):
    """The writers' changes overlap. If `renews`, one more keeps replacing the token that they use."""
    tokens, busy, stop = [issue(id)], threading.Event(), threading.Event()
    passages = [{"name": str(i), "start": i, "end": i + 1, "entry": "left", "exit": "left"} for i in range(500)]
    piece = {"title": "Tides", "roles": [{"name": "Moon", "dancer_id": id, "passages": passages}]}

    def write():
        while not stop.is_set():
            call("POST", "/pieces", piece, tokens[-1])
            busy.set()

    def renew():
        while not stop.is_set():
            status, reply = call("POST", f"/accounts/{id}/token", token=tokens[-1])
            if status == 201:
                tokens.append(reply["token"])

    with ThreadPoolExecutor(WRITERS + 1) as pool:
        running = [pool.submit(work) for work in [write] * WRITERS + [renew] * renews]
        try:
            assert busy.wait(60)
            reissued = issue(id)
            at_end = piece_count()
        finally:
            stop.set()
        for work in running:
            work.result()

    assert piece_count() == at_end
    assert call("GET", "/me", token=reissued)[0] == 200
    assert all(call("GET", "/me", token=token)[0] == 401 for token in tokens)


server = subprocess.Popen([os.environ["PROGRAM"]], env={**os.environ, "ADMIN_TOKEN": ADMIN_TOKEN})
try:
    wait_for_server()
    id = call("POST", "/accounts", {"name": "Dee", "rank": "director"})[1]["id"]
    for turn in range(20):
        shut_out(id, renews=turn % 2)
finally:
    server.terminate()
    server.wait()
