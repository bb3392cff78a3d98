#!/usr/bin/env python3
"""Runs the built server at its largest sizes, under a terminal's traffic and with damaged files.

It divides the largest folder, changes the settings, mends the largest picture after each kind of
damage, opens pictures while retries replace them, and restarts. PICTURES sets how many are uploaded.
"""
import glob
import http.client
import json
import os
import sys
import time

sys.dont_write_bytecode = True
from harness import (
    JPEG, PICTURES, USUAL_SETTINGS, Server, browse, call, configure, send, timed, together, token,
    upload_traffic,
)


def status_for_size(size):
    """Announces an upload, which is refused before any of it is sent if it's too large."""
    connection = http.client.HTTPConnection("127.0.0.1", os.environ["PORT"], timeout=30)
    headers = {"authorization": f"Bearer {token('CAMERA')}", "content-length": size}
    connection.request("POST", "/pictures?taken=2027-01-01T00:00:00Z&lane=1", headers=headers)
    status = connection.getresponse().status
    connection.close()
    return status


def damage_and_mend(url, bytes):
    """Harms the largest file at its start, middle and end, and in the store's own bytes after it."""
    def overwrite(at):
        with open(path, "r+b") as file:
            file.seek(at)
            file.write(os.urandom(20))

    sent = call("CAMERA", "POST", url, bytes)
    harms = [lambda: os.remove(path), lambda: os.truncate(path, len(bytes))]
    harms += [lambda at=at: overwrite(at) for at in [0, len(bytes) // 2, len(bytes) - 20, len(bytes)]]
    for harm in harms:
        while len(paths := [it for it in glob.glob("data/blobs/*") if size_of(it) > 1 << 20]) > 1:
            time.sleep(0.1)  # The last damaged file is still to be deleted.
        [path] = paths
        harm()
        status, reply = send("CAMERA", "POST", url, bytes)
        assert (status, json.loads(reply)) == (200, sent)
        assert send("STAFF", "GET", sent["image"]) == (200, bytes)


def open_during_retries(url, bytes):
    """Each retry replaces the file, which mustn't cut off a download or keep one from starting."""
    image = call("CAMERA", "POST", url, bytes)["image"]

    def retry_and_open(_):
        call("CAMERA", "POST", url, bytes)
        assert send("STAFF", "GET", image) == (200, bytes)

    together(retry_and_open, range(16 if len(bytes) > 1 << 20 else 1000), clients=8)


def size_of(path):
    try:
        return os.path.getsize(path)
    except FileNotFoundError:
        return 0


with Server() as server:
    configure(10_000, ["container"])
    ids = sorted(timed(f"{PICTURES} uploads", lambda: together(upload_traffic, range(PICTURES))))
    flat = call("STAFF", "GET", "/folders/cd~~/pictures")
    assert len(flat["pictures"]) == min(PICTURES, 10_000)

    usual = USUAL_SETTINGS["ways"]
    for limit, ways in [(4, usual), (10_000, ["lane"]), (100, usual)]:
        configure(limit, ways)
        assert sorted(browse("/folders", limit)) == ids

    small = JPEG + b"a truck"
    open_during_retries("/pictures?taken=2027-01-01T00:00:00Z&lane=2", small)
    ids += [call("CAMERA", "POST", "/pictures?taken=2027-01-01T00:00:00Z&lane=2", small)["id"]]

    largest = JPEG + os.urandom((32 << 20) - len(JPEG))
    url = "/pictures?taken=2027-01-01T00:00:00Z&lane=1"
    picture = call("CAMERA", "POST", url, largest)
    damage_and_mend(url, largest)
    open_during_retries(url, largest)
    assert status_for_size((32 << 20) + 1) == 413
    assert os.stat("data").st_mode & 0o077 == 0, "this machine's other users can read them"

    timed("restart", server.kill_and_restart)
    assert send("STAFF", "GET", picture["image"]) == (200, largest)
    assert sorted(browse("/folders/cd~~", 100)) == sorted(ids + [picture["id"]])
