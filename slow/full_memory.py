#!/usr/bin/env python3
"""Fills the built server's memory, uses corrections and holds, and takes back pending ways.

It takes a minute or two. After `stet build`, run it from the project's top.
"""
import itertools
import json
import os
import sys
import tempfile
import time
from concurrent.futures import ThreadPoolExecutor

sys.dont_write_bytecode = True
sys.path.insert(0, os.path.abspath("test"))
from terminal import browse, call, listed, local, send, start, upload

numbers = itertools.count()


def upload_until_full(_camera):
    ids = []
    while True:
        try:
            ids.append(upload(next(numbers)))
        except AssertionError as refusal:
            _, _, status, _ = refusal.args[0]
            assert status == 507, refusal
            return ids


def use_holds(id):
    container = call("STAFF", "GET", f"/pictures/{id}")["container"]
    assert id in listed(f"/pictures?container={container}", "pictures")
    for number in range(100):
        hold = {"claim": f"C-{number}", "container": container}
        status, reply = send("STAFF", "POST", "/holds", hold)
        assert status == 201, (status, reply)
        assert send("STAFF", "DELETE", f"/holds/{json.loads(reply)['id']}")[0] == 200
    print("held and released", flush=True)


def use_corrections(ids):
    """Another number may be refused for lack of room, but the one that a picture has never is."""
    statuses = []
    for id in ids:
        url = f"/pictures/{id}"
        before = call("STAFF", "GET", url)
        assert call("STAFF", "PUT", f"{url}/container", {"container": before["container"]}) == before
        statuses.append(send("STAFF", "PUT", f"{url}/container", {"container": "NEW"})[0])
        after = {200: {**before, "container": "NEW"}, 507: before}[statuses[-1]]
        assert call("STAFF", "GET", url) == after
    print(f"{statuses.count(507)} of {len(ids)} corrections got 507", flush=True)


def ask_for(ways):
    return send("ADMIN", "PUT", "/settings", {"limit": 100, "ways": ways, "keep_days": 90})[0]


def settings_after(seconds):
    """Returns the settings once nothing is pending, or when the time is up."""
    deadline = time.time() + seconds
    while (settings := call("ADMIN", "GET", "/settings"))["pending"] and time.time() < deadline:
        time.sleep(0.2)
    return settings


def leave_ways_pending():
    """The first ways may still fit, or be refused outright, so this goes on to others."""
    others = [["lane", "date"], ["container", "date"], ["date"], ["date", "lane"]]
    for ways in others * 5:
        status = ask_for(ways)
        assert status in (200, 202, 507), status
        if status == 202 and (settings := settings_after(30))["pending"]:
            return settings
        time.sleep(1)
    sys.exit("no ways stayed pending, so there was nothing to take back: run it again")


os.environ.update(PROGRAM=os.path.abspath("tmp/main"), STET_MEMORY="64M")
os.environ.setdefault("PORT", "8080")
with tempfile.TemporaryDirectory() as folder:
    os.chdir(folder)
    server = start()
    try:
        with ThreadPoolExecutor(32) as cameras:
            ids = sorted(itertools.chain(*cameras.map(upload_until_full, range(32))))
        vars(local).clear()  # The server may have closed a connection that was idle so long.
        use_corrections(ids[:200])
        use_holds(ids[0])
        stuck = leave_ways_pending()
        print(f"{len(ids)} pictures, and {stuck['pending']['ways']} stayed pending", flush=True)

        assert ask_for(stuck["ways"]) in (200, 202)
        assert settings_after(120) == {**stuck, "pending": None}
        assert sorted(browse("/folders", 100)) == ids
        print("taken back")
    finally:
        server.kill()
        server.wait()
