#!/usr/bin/env python3
"""Fills the built server's memory, asks for new settings, and then places and releases holds.

It takes about five minutes. After `stet build`, run it from the project's top. Its argument may be
other settings to ask for, such as '{"limit": 4}', or '{}' to leave them alone.
"""
import itertools
import json
import os
import sys
import tempfile
import threading
import time
from concurrent.futures import ThreadPoolExecutor

sys.dont_write_bytecode = True
sys.path.insert(0, os.path.abspath("test"))
from terminal import browse, call, local, send, start, upload

USUAL = {"limit": 100, "ways": ["date", "lane", "container"], "keep_days": 90}
WANTED = {**USUAL, **(json.loads(sys.argv[1]) if sys.argv[1:] else {"ways": ["container", "date"]})}
numbers = itertools.count()
ids = []
has_stopped = threading.Event()


def try_upload():
    try:
        ids.append(upload(next(numbers)))
        return True
    except AssertionError as refusal:
        _, _, status, _ = refusal.args[0]
        assert status == 507, refusal
        return False


def upload_until_full(_camera):
    while try_upload():
        pass


def try_each_second():
    while not has_stopped.wait(1):
        try_upload()


def place(number):
    return send("STAFF", "POST", "/holds", {"claim": f"C-{number}", "container": "MSCU1234565"})


os.environ.update(PROGRAM=os.path.abspath("tmp/main"))
os.environ.setdefault("STET_MEMORY", "64M")
os.environ.setdefault("PORT", "8080")
with tempfile.TemporaryDirectory() as folder:
    os.chdir(folder)
    server = start()
    try:
        for _ in range(30):
            with ThreadPoolExecutor(32) as cameras:
                list(cameras.map(upload_until_full, range(32)))
            time.sleep(0.5)
        vars(local).clear()  # The server may have closed a connection that was idle so long.

        assert send("ADMIN", "PUT", "/settings", WANTED)[0] in (200, 202)
        camera = threading.Thread(target=try_each_second, daemon=True)
        camera.start()
        time.sleep(60)
        vars(local).clear()
        print(f"{len(ids)} pictures, with {call('ADMIN', 'GET', '/settings')}", flush=True)

        holds = []
        for number in range(1, 1001):
            status, reply = place(number)
            assert status == 201, (number, status, reply)
            holds.append(json.loads(reply)["id"])
            time.sleep(0.02)
        for id in holds:
            call("STAFF", "DELETE", f"/holds/{id}")
        assert all(upload(number) in ids for number in range(100))  # These are retries.

        room = next(number for number in itertools.count(1001) if place(number)[0] != 201)
        print(f"there was room for {room - 1} holds", flush=True)
        assert upload(0) in ids
        has_stopped.set()
        camera.join()

        if call("ADMIN", "GET", "/settings")["pending"]:
            settings = call("ADMIN", "PUT", "/settings", USUAL)
            deadline = time.time() + 120
            while settings["pending"] and time.time() < deadline:
                time.sleep(0.2)
                settings = call("ADMIN", "GET", "/settings")
            assert settings == {**USUAL, "pending": None}, settings
            print("taken back")
        assert sorted(browse("/folders", call("ADMIN", "GET", "/settings")["limit"])) == sorted(ids)
    finally:
        has_stopped.set()
        server.kill()
        server.wait()
