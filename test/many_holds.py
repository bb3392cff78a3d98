#!/usr/bin/env python3
"""Runs the built server with 5,000 holds, corrections under them, and a lookup that needs the largest page.

Everything is on one container, which is the most work. PICTURES sets how many are uploaded.
"""
import sys
import time
from concurrent.futures import ThreadPoolExecutor
from datetime import datetime, timedelta

sys.dont_write_bytecode = True
from terminal import JPEG, PICTURES, call, configure, listed, local, send, start

CONTAINER = "MSCU1234565"
HOLDS = 5_000


def taken(second):
    return f"{(datetime(2027, 1, 1) + timedelta(seconds=second)).isoformat()}Z"


def upload(number):
    query = f"taken={taken(number)}&lane=1&container={CONTAINER}"
    return call("CAMERA", "POST", f"/pictures?{query}", JPEG + b"picture %20d" % number)["id"]


def place(number):
    """Each hold starts a picture later than the last, and has no end."""
    hold = {"claim": f"C-{number:04}", "container": CONTAINER, "from": taken(number + 1)}
    return call("STAFF", "POST", "/holds", hold)["id"]


def correct(id, container, role="STAFF"):
    return send(role, "PUT", f"/pictures/{id}/container", {"container": container})[0]


def timed(name, work):
    vars(local).clear()  # The server may have closed a connection that was idle so long.
    began = time.time()
    result = work()
    print(f"{name}: {time.time() - began:.2f} s", flush=True)
    return result


def together(work, items):
    with ThreadPoolExecutor(32) as clients:
        return list(clients.map(work, items))


server = start()
try:
    configure(10_000, ["date"])
    ids = timed(f"{PICTURES} uploads", lambda: together(upload, range(PICTURES)))
    holds = timed(f"{HOLDS} holds", lambda: together(place, range(HOLDS)))
    ids += timed("500 held uploads", lambda: together(upload, range(PICTURES, PICTURES + 500)))
    assert timed("list", lambda: listed("/holds", "holds")) == holds

    # Only the first picture is uncovered, and it takes reading every hold to find that out.
    numbers = ["", CONTAINER] * 100
    assert timed("200 corrections", lambda: {correct(ids[0], it) for it in numbers}) == {200}
    assert set(together(lambda id: correct(id, ""), ids[1::100])) == {409}

    released = together(lambda id: call("STAFF", "DELETE", f"/holds/{id}"), holds[:-1])
    assert all(hold["ends"] for hold in released)

    # An administrator can only move a held picture to an unreleased hold that reaches it.
    call("STAFF", "POST", "/holds", {"claim": "SLIP", "container": "SLIP", "from": taken(HOLDS)})
    moves = [(ids[HOLDS - 1], "SLIP"), (ids[HOLDS], "SLIP"), (ids[HOLDS], CONTAINER)]
    assert timed("3 moves", lambda: [correct(*it, "ADMIN") for it in moves]) == [409, 200, 200]
    server.kill()
    server.wait()
    server = start()

    url = f"/pictures?container={CONTAINER}"
    page = timed("largest page", lambda: call("STAFF", "GET", url))["pictures"]
    assert [picture["expires"] is None for picture in page] == [at >= HOLDS for at in range(10_000)]
    assert listed(url, "pictures") == ids
finally:
    server.kill()
    server.wait()
