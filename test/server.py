"""Starts the built server and calls it, for the scripts in this folder."""
import json
import os
import subprocess
import time
import urllib.error
import urllib.request
from contextlib import contextmanager

ADMIN_TOKEN = "the-admin-token-for-this-script"


def send(method, path, body=None, token=ADMIN_TOKEN):
    """Returns the reply's status and its JSON, even for a refusal. A slow call is printed."""
    request = urllib.request.Request(
        os.environ["URL"] + path,
        data=None if body is None else json.dumps(body, ensure_ascii=False).encode(),
        headers={"authorization": f"Bearer {token}", "content-type": "application/json"},
        method=method,
    )
    began = time.monotonic()
    try:
        reply = urllib.request.urlopen(request, timeout=60)
    except urllib.error.HTTPError as refusal:
        reply = refusal
    with reply:
        text = reply.read()
    if (took := time.monotonic() - began) > 0.1:
        print(f"{method} {path}: {took:.2f} s, {len(text)} bytes")
    return reply.status, json.loads(text) if text else None


def call(method, path, body=None, token=ADMIN_TOKEN):
    """Returns the JSON of a request that has to succeed."""
    status, reply = send(method, path, body, token)
    assert 200 <= status < 300, (method, path, status, reply)
    return reply


def wait_for_server():
    for _ in range(300):
        try:
            if send("GET", "/me")[0] == 200:
                return
        except OSError:
            pass
        time.sleep(0.1)
    raise SystemExit("the server didn't start")


@contextmanager
def running_server():
    server = subprocess.Popen([os.environ["PROGRAM"]], env={**os.environ, "ADMIN_TOKEN": ADMIN_TOKEN})
    try:
        wait_for_server()
        yield
    finally:
        server.terminate()
        server.wait()
