#!/usr/bin/env python3
"""Runs the built server under a terminal's traffic, at the largest sizes that it allows.

PICTURES sets how many are uploaded. The default is just enough to divide the largest folder.
"""
import glob
import http.client
import json
import os
import random
import subprocess
import threading
import time
from concurrent.futures import ThreadPoolExecutor
from datetime import datetime, timedelta

PICTURES = int(os.environ.get("PICTURES", 10_500))
JPEG = b"\xff\xd8\xff\xe0"
OWNERS = ["MSCU", "MSCU", "MAEU", "CMAU", "HLXU", "TGHU", "ONEU", "EGHU", "APZU"]
local = threading.local()


def token(role):
    return f"{role}-0123456789abcdef"


def send(role, method, url, body=None):
    if not hasattr(local, "connection"):
        local.connection = http.client.HTTPConnection("127.0.0.1", os.environ["PORT"], timeout=120)
    headers = {"authorization": f"Bearer {token(role)}"}
    if isinstance(body, dict):
        body, headers["content-type"] = json.dumps(body), "application/json"
    local.connection.request(method, url, body, headers)
    response = local.connection.getresponse()
    return response.status, response.read()


def call(role, method, url, body=None):
    status, reply = send(role, method, url, body)
    assert 200 <= status < 300, (method, url, status, reply)
    return json.loads(reply)


def start():
    tokens = {f"{role}_TOKENS": f"{role}:{token(role)}" for role in ["CAMERA", "STAFF", "ADMIN"]}
    server = subprocess.Popen(
        [os.environ["PROGRAM"]], env={**os.environ, **tokens}, stderr=open("server.log", "a")
    )
    while True:
        assert server.poll() is None, open("server.log").read()[-2000:]
        vars(local).clear()
        try:
            if send("STAFF", "GET", "/healthz")[0] == 200:
                return server
        except ConnectionError:
            pass
        time.sleep(0.05)


def upload(number):
    """A truck passes every two minutes, and has four pictures taken."""
    truck = random.Random(number // 4)
    taken = datetime(2027, 1, 1) + timedelta(seconds=number // 4 * 120 + number % 4)
    container = f"{truck.choice(OWNERS)}{truck.randrange(10**7):07}"
    query = f"taken={taken.isoformat()}Z&lane={truck.randint(1, 8)}&container={container}"
    return call("CAMERA", "POST", f"/pictures?{query}", JPEG + b"picture %20d" % number)["id"]


def status_for_size(size):
    """Announces an upload, which is refused before any of it is sent if it's too large."""
    connection = http.client.HTTPConnection("127.0.0.1", os.environ["PORT"], timeout=30)
    headers = {"authorization": f"Bearer {token('CAMERA')}", "content-length": size}
    connection.request("POST", "/pictures?taken=2027-01-01T00:00:00Z&lane=1", headers=headers)
    status = connection.getresponse().status
    connection.close()
    return status


def damage_and_mend(url, bytes):
    """Harms the largest file at its start, middle and end, and in the store's own bytes after it."""
    def overwrite(at):
        with open(path, "r+b") as file:
            file.seek(at)
            file.write(os.urandom(20))

    sent = call("CAMERA", "POST", url, bytes)
    harms = [lambda: os.remove(path), lambda: os.truncate(path, len(bytes))]
    harms += [lambda at=at: overwrite(at) for at in [0, len(bytes) // 2, len(bytes) - 20, len(bytes)]]
    for harm in harms:
        while len(paths := [it for it in glob.glob("data/blobs/*") if size_of(it) > 1 << 20]) > 1:
            time.sleep(0.1)  # The last damaged file is still to be deleted.
        [path] = paths
        harm()
        status, reply = send("CAMERA", "POST", url, bytes)
        assert (status, json.loads(reply)) == (200, sent)
        assert send("STAFF", "GET", sent["image"]) == (200, bytes)


def open_during_retries(url, bytes):
    """Each retry replaces the file, which mustn't cut off a download or keep one from starting."""
    image = call("CAMERA", "POST", url, bytes)["image"]

    def retry_and_open(_):
        call("CAMERA", "POST", url, bytes)
        assert send("STAFF", "GET", image) == (200, bytes)

    with ThreadPoolExecutor(8) as cameras:
        list(cameras.map(retry_and_open, range(16 if len(bytes) > 1 << 20 else 1000)))


def size_of(path):
    try:
        return os.path.getsize(path)
    except FileNotFoundError:
        return 0


def browse(url, limit):
    """Returns the ids under a folder, and checks each folder on the way."""
    folder = call("STAFF", "GET", url)
    assert folder["next"] is None and len(folder["folders"]) + len(folder["pictures"]) <= limit
    labels = [inner["label"] for inner in folder["folders"]]
    assert len(set(labels)) == len(labels), labels
    ids = [picture["id"] for picture in folder["pictures"]]
    for inner in folder["folders"]:
        ids += browse(inner["url"], limit)
    assert len(ids) == folder["picture_count"]
    return ids


def listed(url, field):
    """Returns the ids in one of a reply's lists, through all its pages."""
    ids = []
    while url:
        page = call("STAFF", "GET", url)
        ids += [item["id"] for item in page[field]]
        url = page["next"]
    return ids


def configure(limit, ways):
    began = time.time()
    settings = call("ADMIN", "PUT", "/settings", {"limit": limit, "ways": ways, "keep_days": 90})
    while settings["pending"]:
        time.sleep(0.1)
        settings = call("ADMIN", "GET", "/settings")
    print(f"limit {limit} by {ways}: {time.time() - began:.1f} s", flush=True)


def main():
    server = start()
    try:
        configure(10_000, ["container"])
        began = time.time()
        with ThreadPoolExecutor(32) as cameras:
            ids = sorted(cameras.map(upload, range(PICTURES)))
        print(f"{PICTURES} uploads: {time.time() - began:.1f} s", flush=True)
        vars(local).clear()  # The server may have closed a connection that was idle so long.
        flat = call("STAFF", "GET", "/folders/cd~~/pictures")
        assert len(flat["pictures"]) == min(PICTURES, 10_000)

        usual = ["date", "lane", "container"]
        for limit, ways in [(4, usual), (10_000, ["lane"]), (100, usual)]:
            configure(limit, ways)
            assert sorted(browse("/folders", limit)) == ids

        small = JPEG + b"a truck"
        open_during_retries("/pictures?taken=2027-01-01T00:00:00Z&lane=2", small)
        ids += [call("CAMERA", "POST", "/pictures?taken=2027-01-01T00:00:00Z&lane=2", small)["id"]]

        largest = JPEG + os.urandom((32 << 20) - len(JPEG))
        url = "/pictures?taken=2027-01-01T00:00:00Z&lane=1"
        picture = call("CAMERA", "POST", url, largest)
        damage_and_mend(url, largest)
        open_during_retries(url, largest)
        assert status_for_size((32 << 20) + 1) == 413
        assert os.stat("data").st_mode & 0o077 == 0, "this machine's other users can read them"

        server.kill()
        server.wait()
        began = time.time()
        server = start()
        print(f"restart: {time.time() - began:.1f} s", flush=True)
        assert send("STAFF", "GET", picture["image"]) == (200, largest)
        assert sorted(browse("/folders/cd~~", 100)) == sorted(ids + [picture["id"]])
    finally:
        server.kill()
        server.wait()


if __name__ == "__main__":
    main()
