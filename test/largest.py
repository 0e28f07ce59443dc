#!/usr/bin/env python3
"""Runs the largest pieces that the limits allow through the built server."""
import json
import os
import subprocess
import time
import urllib.request
from concurrent.futures import ThreadPoolExecutor

ADMIN_TOKEN = "the-admin-token-for-this-script"
ROLES, PASSAGES = 40, 500


def call(method, path, body=None, token=ADMIN_TOKEN):
    request = urllib.request.Request(
        os.environ["URL"] + path,
        data=None if body is None else json.dumps(body).encode(),
        headers={"authorization": f"Bearer {token}", "content-type": "application/json"},
        method=method,
    )
    began = time.monotonic()
    with urllib.request.urlopen(request, timeout=60) as reply:
        text = reply.read()
    if (took := time.monotonic() - began) > 0.1:
        print(f"{method} {path}: {took:.2f} s, {len(text)} bytes")
    return json.loads(text) if text else None


def wait_for_server():
    for _ in range(300):
        try:
            return call("GET", "/me")
        except OSError:
            time.sleep(0.1)
    raise SystemExit("the server didn't start")


def name(text):
    """The longest name, which is slowest to compare since only its end differs."""
    return str(text).rjust(100, "x")


SKILLS = [name(i) for i in range(100)]


def passage(label, start, end, partners=()):
    return {
        "name": name(label), "start": start, "end": end,
        "entry": ["left", "right"][start % 2], "exit": ["left", "right"][start // 2 % 2],
        "skills": SKILLS[-20:], "partners": [name(partner) for partner in partners],
    }


def state(tokens, skills, crossing_seconds):
    for token in tokens:
        call("PUT", "/me/abilities", {"skills": skills, "crossing_seconds": crossing_seconds}, token)


def add_tour(ids, passages_by_role):
    assert sum(map(len, passages_by_role)) == PASSAGES
    roles = [
        {"name": name(i), "dancer_id": ids[i], "passages": passages}
        for i, passages in enumerate(passages_by_role)
    ]
    piece_id = call("POST", "/pieces", {"title": name("piece"), "roles": roles})["id"]
    assert call("GET", f"/pieces/{piece_id}")["roles"] == roles
    return "/tours/%d" % call("POST", "/tours", {"piece_id": piece_id, "name": name("tour")})["id"]


def checked(view):
    """Every passage is in one place, and no sheet has two that overlap."""
    placed = view["cut"] + view["unfilled"]
    for sheet in view["running_sheets"]:
        cues = sheet["cues"]
        assert all(first["end"] <= second["start"] for first, second in zip(cues, cues[1:]))
        placed += cues
    assert len(placed) == len({entry["passage"] for entry in placed}) == PASSAGES
    return view


def remove(tour, role):
    return checked(call("POST", f"{tour}/removals", {"role": name(role)}))


def one_long_role(ids, tokens):
    state(tokens, SKILLS, 0)
    tour = add_tour(ids, [[passage(i, i, i + 1) for i in range(PASSAGES)]] + [[]] * (ROLES - 1))
    assert len(remove(tour, 0)["reassigned"]) == PASSAGES

    decisions = [{"passage": name(i), "outcome": "reassigned", "role": name(1)} for i in range(PASSAGES)]
    checked(call("POST", f"{tour}/decisions", {"decisions": decisions}))
    assert len(call("GET", f"{tour}/sheet", token=tokens[1])["cues"]) == PASSAGES

    # With no time to cross, many passages drop out, and are slow to place again.
    state(tokens, SKILLS, 86400)
    assert checked(call("GET", tour))["unfilled"]
    remove(tour, 1)

    state(tokens, SKILLS[:-1], 0)
    assert len(checked(call("GET", tour))["unfilled"]) == PASSAGES


def everyone_partnered(ids, tokens):
    state(tokens, SKILLS, 0)
    scenes = [range(i, min(i + ROLES, PASSAGES)) for i in range(0, PASSAGES, ROLES)]
    passages_by_role = [[] for _ in range(ROLES)]
    for scene in scenes:
        for i in scene:
            partners = [other for other in scene if other != i][:20]
            passages_by_role[i % ROLES].append(passage(i, scene[0], scene[0] + 10, partners))

    tour = add_tour(ids, passages_by_role)
    for role in range(3):
        assert remove(tour, role)["rehearsals"]

    # The whole cast asks for their sheets at once.
    with ThreadPoolExecutor(ROLES) as pool:
        sheets = list(pool.map(lambda token: call("GET", f"{tour}/sheet", token=token), tokens[3:]))
    assert [sheet["dancer_id"] for sheet in sheets] == ids[3:]


def many_copies(ids, tokens):
    state(tokens, SKILLS, 0)
    first = add_tour(ids, [[passage(i, i, i + 1) for i in range(PASSAGES)]] + [[]] * (ROLES - 1))
    new = {"piece_id": call("GET", first)["piece_id"], "name": name("copy")}
    tours = [first] + ["/tours/%d" % call("POST", "/tours", new)["id"] for _ in range(4)]
    for tour in tours:
        remove(tour, 0)

    # The whole cast drops a skill at once, and then lists it again.
    for skills in [SKILLS[:-1], SKILLS]:
        with ThreadPoolExecutor(ROLES) as pool:
            list(pool.map(lambda token: state([token], skills, 0), tokens))
    for tour in tours:
        assert sum("lost_by" in listed for listed in call("GET", tour)["unfilled"]) == PASSAGES


server = subprocess.Popen([os.environ["PROGRAM"]], env={**os.environ, "ADMIN_TOKEN": ADMIN_TOKEN})
try:
    wait_for_server()
    ids = [call("POST", "/accounts", {"name": name(i), "rank": "dancer"})["id"] for i in range(ROLES)]
    tokens = [call("POST", f"/accounts/{id}/token")["token"] for id in ids]
    one_long_role(ids, tokens)
    everyone_partnered(ids, tokens)
    many_copies(ids, tokens)
finally:
    server.terminate()
    server.wait()
