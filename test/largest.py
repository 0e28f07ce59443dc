#!/usr/bin/env python3
"""Runs the largest pieces that the limits allow through the built server."""
import random
import time
from concurrent.futures import ThreadPoolExecutor

from server import call, running_server

ROLES, PASSAGES = 40, 500


def name(text):
    """The longest name, which is slowest to compare since only its end differs."""
    return str(text).rjust(100, "x")


SKILLS = [name(i) for i in range(100)]


def passage(label, start, end, partners=()):
    return {
        "name": name(label), "start": start, "end": end,
        "entry": ["left", "right"][start % 2], "exit": ["left", "right"][start // 2 % 2],
        "skills": SKILLS[-20:], "partners": [name(partner) for partner in partners],
    }


def state(tokens, skills, crossing_seconds, rest=None, limit=None):
    stated = {
        "skills": skills, "crossing_seconds": crossing_seconds,
        "rest_seconds": rest, "max_stage_seconds": limit,
    }
    return [call("PUT", "/me/abilities", stated, token) for token in tokens]


def add_tour(ids, passages_by_role):
    assert sum(map(len, passages_by_role)) == PASSAGES
    roles = [
        {"name": name(i), "dancer_id": ids[i], "passages": passages}
        for i, passages in enumerate(passages_by_role)
    ]
    piece_id = call("POST", "/pieces", {"title": name("piece"), "roles": roles})["id"]
    assert call("GET", f"/pieces/{piece_id}")["roles"] == roles
    return "/tours/%d" % call("POST", "/tours", {"piece_id": piece_id, "name": name("tour")})["id"]


def checked(view):
    """Every passage is in one place, and no sheet has two that overlap."""
    placed = view["cut"] + view["unfilled"]
    for sheet in view["running_sheets"]:
        cues = sheet["cues"]
        assert all(first["end"] <= second["start"] for first, second in zip(cues, cues[1:]))
        placed += cues
    assert len(placed) == len({entry["passage"] for entry in placed}) == PASSAGES
    return view


def remove(tour, role):
    return checked(call("POST", f"{tour}/removals", {"role": name(role)}))


def bring_back(tour, role):
    return checked(call("POST", f"{tour}/returns", {"role": name(role)}))


def one_long_role(ids, tokens):
    state(tokens, SKILLS, 0)
    tour = add_tour(ids, [[passage(i, i, i + 1) for i in range(PASSAGES)]] + [[]] * (ROLES - 1))
    assert len(remove(tour, 0)["reassigned"]) == PASSAGES

    decisions = [{"passage": name(i), "outcome": "reassigned", "role": name(1)} for i in range(PASSAGES)]
    checked(call("POST", f"{tour}/decisions", {"decisions": decisions}))
    assert len(call("GET", f"{tour}/sheet", token=tokens[1])["cues"]) == PASSAGES

    # With no time to cross, many passages drop out, and are slow to place again.
    state(tokens, SKILLS, 86400)
    assert checked(call("GET", tour))["unfilled"]
    remove(tour, 1)

    state(tokens, SKILLS[:-1], 0)
    assert len(checked(call("GET", tour))["unfilled"]) == PASSAGES
    assert len(bring_back(tour, 1)["unfilled"]) == PASSAGES
    assert len(bring_back(tour, 0)["running_sheets"][0]["cues"]) == PASSAGES


def everyone_partnered(ids, tokens):
    state(tokens, SKILLS, 0)
    scenes = [range(i, min(i + ROLES, PASSAGES)) for i in range(0, PASSAGES, ROLES)]
    passages_by_role = [[] for _ in range(ROLES)]
    for scene in scenes:
        for i in scene:
            partners = [other for other in scene if other != i][:20]
            passages_by_role[i % ROLES].append(passage(i, scene[0], scene[0] + 10, partners))

    tour = add_tour(ids, passages_by_role)
    for role in range(3):
        assert remove(tour, role)["rehearsals"]

    # The whole cast asks for their sheets at once.
    with ThreadPoolExecutor(ROLES) as pool:
        sheets = list(pool.map(lambda token: call("GET", f"{tour}/sheet", token=token), tokens[3:]))
    assert [sheet["dancer_id"] for sheet in sheets] == ids[3:]
    assert [bool(bring_back(tour, role)["rehearsals"]) for role in [1, 2, 0]] == [True, True, False]


def many_copies(ids, tokens):
    state(tokens, SKILLS, 0)
    first = add_tour(ids, [[passage(i, i, i + 1) for i in range(PASSAGES)]] + [[]] * (ROLES - 1))
    new = {"piece_id": call("GET", first)["piece_id"], "name": name("copy")}
    tours = [first] + ["/tours/%d" % call("POST", "/tours", new)["id"] for _ in range(4)]
    for tour in tours:
        remove(tour, 0)

    # The whole cast drops a skill at once, and then lists it again.
    for skills, lost in [(SKILLS[:-1], len(tours) * PASSAGES), (SKILLS, 0)]:
        with ThreadPoolExecutor(ROLES) as pool:
            replies = list(pool.map(lambda token: state([token], skills, 0)[0], tokens))
        assert sum(reply["lost_count"] for reply in replies) == lost
    for tour in tours:
        assert sum("lost_by" in listed for listed in call("GET", tour)["unfilled"]) == PASSAGES


def best_choice(cues, crossing, rest, limit):
    """The cues to keep, of a sheet that was all taken over. It tries every pair, with no shortcuts."""
    def can_follow(first, second):
        return second["start"] - first["end"] >= rest + (first["exit"] != second["entry"]) * crossing

    # Bit n of a cue's number is set if some choice that ends with that cue has n seconds.
    totals = []
    for cue in cues:
        before = 1
        for earlier, bits in zip(cues, totals):
            if can_follow(earlier, cue):
                before |= bits
        totals.append(before << cue["end"] - cue["start"])

    left = max((bits % (2 << limit)).bit_length() for bits in totals) - 1
    kept = []
    for cue, bits in reversed(list(zip(cues, totals))):
        if left > 0 and bits >> left & 1 and (not kept or can_follow(cue, kept[0])):
            kept.insert(0, cue)
            left -= cue["end"] - cue["start"]
    return kept


def a_day_on_stage(ids, tokens):
    """One dancer takes over 500 passages that fill 24 hours, in five copies, and then states limits."""
    state(tokens, SKILLS, 0, limit=0)
    state(tokens[1:2], SKILLS, 0)
    times = [0] + sorted(random.Random(1).sample(range(1, 86400), PASSAGES - 1)) + [86400]
    passages = [passage(i, times[i], times[i + 1]) for i in range(PASSAGES)]
    first = add_tour(ids, [passages] + [[]] * (ROLES - 1))
    new = {"piece_id": call("GET", first)["piece_id"], "name": name("copy")}
    tours = [first] + ["/tours/%d" % call("POST", "/tours", new)["id"] for _ in range(4)]
    for tour in tours:
        sheet = remove(tour, 0)["running_sheets"][0]
        assert sheet["stage_seconds"] == sheet["added_seconds"] == 86400

    for crossing, rest, limit in [(0, 0, 86000), (30, 0, 60001), (30, 20, 30001), (30, 20, 0)]:
        cues = best_choice(sheet["cues"], crossing, rest, limit)
        assert len(cues) < len(sheet["cues"])
        gone = [cue["passage"] for cue in sheet["cues"] if cue not in cues]
        lost = [{"tour_id": int(tour.split("/")[-1]), "passage": one} for tour in tours for one in gone]
        told = state(tokens[1:2], SKILLS, crossing, rest, limit)
        assert told == [{"lost_count": len(lost), "lost": lost[:100]}]
        for tour in tours:
            sheet = call("GET", f"{tour}/sheet", token=tokens[1])
            assert sheet["cues"] == cues and sheet["stage_seconds"] <= limit

    unfilled = checked(call("GET", first))["unfilled"]
    assert {one["obstacle"] for listed in unfilled for one in listed["candidates"]} == {"over_limit"}


def a_carrier_goes_back(ids, tokens):
    """One dancer has taken over 24 hours, and every third passage of it goes back to its role."""
    state(tokens, SKILLS, 0, limit=0)
    state(tokens[2:3], SKILLS, 86400, limit=86400)
    rng = random.Random(2)
    times = [0] + sorted(rng.sample(range(1, 86400), PASSAGES - 1)) + [86400]
    sides = [rng.choice(["left", "right"]) for _ in times]
    passages_by_role = [[] for _ in range(ROLES)]
    for i in range(PASSAGES):
        joined = {**passage(i, times[i], times[i + 1]), "entry": sides[i], "exit": sides[i + 1]}
        passages_by_role[min(i % 3, 1)].append(joined)

    tour = add_tour(ids, passages_by_role)
    for role in range(2):
        remove(tour, role)
    decisions = [{"passage": name(i), "outcome": "reassigned", "role": name(2)} for i in range(PASSAGES)]
    cues = call("POST", f"{tour}/decisions", {"decisions": decisions})["running_sheets"][0]["cues"]

    view = bring_back(tour, 0)
    left = [cue for cue in cues if cue["taken_from"] == name(1)]
    assert view["running_sheets"][1]["cues"] == best_choice(left, 86400, 0, 86400)
    assert {listed["lost_by"] for listed in view["unfilled"]} == {name(2)}


def back_and_forth(ids, tokens):
    """The only taker can't cross backstage, so each passage has to carry them to the next."""
    sides = ["left", "right"]
    passages = [
        {**passage(i, 10 * i, 10 * i + 6 - i % 2), "entry": sides[i % 2], "exit": sides[1 - i % 2], "skills": []}
        for i in range(PASSAGES)
    ]
    for crossing in [86400, 5000]:
        state(tokens, [], 10, limit=0)
        state(tokens[1:2], [], crossing)
        tour = add_tour(ids, [passages] + [[]] * (ROLES - 1))
        began = time.monotonic()
        view = remove(tour, 0)
        assert time.monotonic() - began < 2
        sheet = view["running_sheets"][0]
        assert not view["unfilled"] and len(sheet["cues"]) == PASSAGES and sheet["stage_seconds"] == 2750
        call("DELETE", tour)


def drawn_chains(ids, tokens):
    """Pieces that take many rounds of offers, with the skills that are slowest to compare."""
    rng, sides = random.Random(3), ["left", "right"]
    skills = [str(i).rjust(100, "🌙") for i in range(100)]
    for takers, needed in [(1, 18), (1, 0), (2, 18), (5, 18), (ROLES - 1, 18)]:
        # The others are ruled out by their limit, by their rest and limit, or by the very last skill.
        for token in tokens:
            state([token], *rng.choice([(skills, 10, None, 0), (skills, 0, 86400, 0), (skills[:-1], 0, None, 0)]))
        state(rng.sample(tokens[1:], takers), skills, rng.choice([5000, 86400]), limit=86400)

        # Passages whose lengths differ are offered out of their order, so a round adds only a few.
        period = 2 if takers == 1 else rng.choice([2, 4])
        passages = [
            {
                **passage(i, 10 * i, 10 * i + 9 - i % period),
                "entry": sides[i % 2], "exit": sides[1 - i % 2], "skills": skills[100 - needed:],
            }
            for i in range(PASSAGES)
        ]
        rng.shuffle(passages)
        tour = add_tour(ids, [passages] + [[]] * (ROLES - 1))
        view = remove(tour, 0)
        assert not any(one["can_take"] for listed in view["unfilled"] for one in listed["candidates"])
        assert sum(bool(sheet["cues"]) for sheet in view["running_sheets"]) == takers
        call("DELETE", tour)


def nothing_fits_its_dancer(ids, tokens):
    state(tokens, SKILLS[:-1], 86400, rest=86400, limit=0)
    tour = add_tour(ids, [[passage(i, i, i + 1) for i in range(PASSAGES)]] + [[]] * (ROLES - 1))
    assert len(checked(call("GET", tour))["warnings"]) == 2 * PASSAGES


with running_server():
    ids = [call("POST", "/accounts", {"name": name(i), "rank": "dancer"})["id"] for i in range(ROLES)]
    tokens = [call("POST", f"/accounts/{id}/token")["token"] for id in ids]
    one_long_role(ids, tokens)
    everyone_partnered(ids, tokens)
    many_copies(ids, tokens)
    a_day_on_stage(ids, tokens)
    a_carrier_goes_back(ids, tokens)
    back_and_forth(ids, tokens)
    drawn_chains(ids, tokens)
    nothing_fits_its_dancer(ids, tokens)
