#!/usr/bin/env python3
"""Runs the built server with 5,000 holds, corrections under them, and a lookup that needs the largest page.

Everything is on one container, which is the most work. PICTURES sets how many are uploaded.
"""
import sys

sys.dont_write_bytecode = True
from harness import PICTURES, Server, call, configure, listed, send, taken, timed, together, upload

CONTAINER = "MSCU1234565"
HOLDS = 5_000


def upload_one(number):
    return upload(number, second=number, lane=1, container=CONTAINER)


def place(number):
    """Each hold starts a picture later than the last, and has no end."""
    hold = {"claim": f"C-{number:04}", "container": CONTAINER, "from": taken(number + 1)}
    return call("STAFF", "POST", "/holds", hold)["id"]


def correct(id, container, role="STAFF"):
    return send(role, "PUT", f"/pictures/{id}/container", {"container": container})[0]


with Server() as server:
    configure(10_000, ["date"])
    ids = timed(f"{PICTURES} uploads", lambda: together(upload_one, range(PICTURES)))
    holds = timed(f"{HOLDS} holds", lambda: together(place, range(HOLDS)))
    ids += timed("500 held uploads", lambda: together(upload_one, range(PICTURES, PICTURES + 500)))
    assert timed("list", lambda: listed("/holds", "holds")) == holds

    # Only the first picture is uncovered, and it takes reading every hold to find that out.
    numbers = ["", CONTAINER] * 100
    assert timed("200 corrections", lambda: {correct(ids[0], it) for it in numbers}) == {200}
    assert set(together(lambda id: correct(id, ""), ids[1::100])) == {409}

    released = together(lambda id: call("STAFF", "DELETE", f"/holds/{id}"), holds[:-1])
    assert all(hold["ends"] for hold in released)

    # An administrator can only move a held picture to an unreleased hold that reaches it.
    call("STAFF", "POST", "/holds", {"claim": "SLIP", "container": "SLIP", "from": taken(HOLDS)})
    moves = [(ids[HOLDS - 1], "SLIP"), (ids[HOLDS], "SLIP"), (ids[HOLDS], CONTAINER)]
    assert timed("3 moves", lambda: [correct(*it, "ADMIN") for it in moves]) == [409, 200, 200]
    server.kill_and_restart()

    url = f"/pictures?container={CONTAINER}"
    page = timed("largest page", lambda: call("STAFF", "GET", url))["pictures"]
    assert [picture["expires"] is None for picture in page] == [at >= HOLDS for at in range(10_000)]
    assert listed(url, "pictures") == ids
