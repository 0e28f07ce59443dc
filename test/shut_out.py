#!/usr/bin/env python3
"""Shuts out a director whose script never stops writing, on the built server."""
import threading
from concurrent.futures import ThreadPoolExecutor

from server import call, running_server, send

WRITERS = 8


def issue(id):
    status, reply = send("POST", f"/accounts/{id}/token")
    assert status == 201, reply
    return reply["token"]


def piece_count():
    count, after = 0, ""
    while True:
        page = call("GET", f"/pieces?limit=100&after={after}")
        count += len(page["items"])
        if not (after := page.get("next")):
            return count


def shut_out(id, renews):
    """The writers' changes overlap. If `renews`, one more keeps replacing the token that they use."""
    tokens, busy, stop = [issue(id)], threading.Event(), threading.Event()
    passages = [{"name": str(i), "start": i, "end": i + 1, "entry": "left", "exit": "left"} for i in range(500)]
    piece = {"title": "Tides", "roles": [{"name": "Moon", "dancer_id": id, "passages": passages}]}

    def write():
        while not stop.is_set():
            send("POST", "/pieces", piece, tokens[-1])
            busy.set()

    def renew():
        while not stop.is_set():
            status, reply = send("POST", f"/accounts/{id}/token", token=tokens[-1])
            if status == 201:
                tokens.append(reply["token"])

    with ThreadPoolExecutor(WRITERS + 1) as pool:
        running = [pool.submit(work) for work in [write] * WRITERS + [renew] * renews]
        try:
            assert busy.wait(60)
            reissued = issue(id)
            at_end = piece_count()
        finally:
            stop.set()
        for work in running:
            work.result()

    assert piece_count() == at_end
    assert send("GET", "/me", token=reissued)[0] == 200
    assert all(send("GET", "/me", token=token)[0] == 401 for token in tokens)


with running_server():
    id = call("POST", "/accounts", {"name": "Dee", "rank": "director"})["id"]
    for turn in range(20):
        shut_out(id, renews=turn % 2)
