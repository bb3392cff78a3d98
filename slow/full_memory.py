#!/usr/bin/env python3
"""Fills the built server's memory, uses corrections and holds, and takes back pending ways.

It takes a minute or two. Run `stet build` first.
"""
import json
import sys
import time

sys.dont_write_bytecode = True
from filling import Cameras, small_server
from harness import USUAL_SETTINGS, browse, call, listed, send, settled_settings


def use_holds(id):
    container = call("STAFF", "GET", f"/pictures/{id}")["container"]
    assert id in listed(f"/pictures?container={container}", "pictures")
    for number in range(100):
        hold = {"claim": f"C-{number}", "container": container}
        status, reply = send("STAFF", "POST", "/holds", hold)
        assert status == 201, (status, reply)
        assert send("STAFF", "DELETE", f"/holds/{json.loads(reply)['id']}")[0] == 200
    print("held and released", flush=True)


def use_corrections(ids):
    """Another number may be refused for lack of room, but the one that a picture has never is."""
    statuses = []
    for id in ids:
        url = f"/pictures/{id}"
        before = call("STAFF", "GET", url)
        assert call("STAFF", "PUT", f"{url}/container", {"container": before["container"]}) == before
        statuses.append(send("STAFF", "PUT", f"{url}/container", {"container": "NEW"})[0])
        after = {200: {**before, "container": "NEW"}, 507: before}[statuses[-1]]
        assert call("STAFF", "GET", url) == after
    print(f"{statuses.count(507)} of {len(ids)} corrections got 507", flush=True)


def ask_for(ways):
    return send("ADMIN", "PUT", "/settings", {**USUAL_SETTINGS, "ways": ways})[0]


def leave_ways_pending():
    """The first ways may still fit, or be refused outright, so this goes on to others."""
    others = [["lane", "date"], ["container", "date"], ["date"], ["date", "lane"]]
    for ways in others * 5:
        status = ask_for(ways)
        assert status in (200, 202, 507), status
        if status == 202 and (settings := settled_settings(within=30))["pending"]:
            return settings
        time.sleep(1)
    sys.exit("no ways stayed pending, so there was nothing to take back: run it again")


with small_server():
    cameras = Cameras()
    cameras.upload_until_full()
    ids = sorted(cameras.ids)
    use_corrections(ids[:200])
    use_holds(ids[0])
    stuck = leave_ways_pending()
    print(f"{len(ids)} pictures, and {stuck['pending']['ways']} stayed pending", flush=True)

    assert ask_for(stuck["ways"]) in (200, 202)
    assert settled_settings(within=120) == {**stuck, "pending": None}
    assert sorted(browse("/folders", 100)) == ids
    print("taken back")
