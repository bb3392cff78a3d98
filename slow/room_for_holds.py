#!/usr/bin/env python3
"""Fills the built server's memory, asks for new settings, and then places and releases holds.

It takes about five minutes. Run `stet build` first. Its argument may be other settings to ask for,
such as '{"limit": 4}', or '{}' to leave them alone.
"""
import itertools
import json
import sys
import threading
import time

sys.dont_write_bytecode = True
from filling import Cameras, small_server
from harness import USUAL_SETTINGS, browse, call, send, settled_settings, upload_traffic

CHANGES = json.loads(sys.argv[1]) if sys.argv[1:] else {"ways": ["container", "date"]}
cameras = Cameras()
has_stopped = threading.Event()


def try_each_second():
    while not has_stopped.wait(1):
        cameras.try_upload()


def place(number):
    return send("STAFF", "POST", "/holds", {"claim": f"C-{number}", "container": "MSCU1234565"})


with small_server():
    for _ in range(30):
        cameras.upload_until_full()
        time.sleep(0.5)

    assert send("ADMIN", "PUT", "/settings", {**USUAL_SETTINGS, **CHANGES})[0] in (200, 202)
    camera = threading.Thread(target=try_each_second)
    camera.start()
    try:
        time.sleep(60)
        print(f"{len(cameras.ids)} pictures, with {call('ADMIN', 'GET', '/settings')}", flush=True)

        holds = []
        for number in range(1, 1001):
            status, reply = place(number)
            assert status == 201, (number, status, reply)
            holds.append(json.loads(reply)["id"])
            time.sleep(0.02)
        for id in holds:
            call("STAFF", "DELETE", f"/holds/{id}")
        assert all(upload_traffic(number) in cameras.ids for number in range(100))  # These are retries.

        room = next(number for number in itertools.count(1001) if place(number)[0] != 201)
        print(f"there was room for {room - 1} holds", flush=True)
        assert upload_traffic(0) in cameras.ids
    finally:
        has_stopped.set()
        camera.join()

    if call("ADMIN", "GET", "/settings")["pending"]:
        call("ADMIN", "PUT", "/settings", USUAL_SETTINGS)
        settings = settled_settings(within=120)
        assert settings == {**USUAL_SETTINGS, "pending": None}, settings
        print("taken back")
    limit = call("ADMIN", "GET", "/settings")["limit"]
    assert sorted(browse("/folders", limit)) == sorted(cameras.ids)
