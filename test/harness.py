"""What the scripts in test/ and slow/ share, to run the built server and call it. It isn't a test.

The server is the program in PROGRAM. It listens on PORT, and keeps its data in the current folder.
"""
import http.client
import json
import os
import random
import subprocess
import threading
import time
from concurrent.futures import ThreadPoolExecutor
from datetime import datetime, timedelta

# How many pictures a script in test/ uploads. The default is just enough to divide the largest folder.
PICTURES = int(os.environ.get("PICTURES", 10_500))
JPEG = b"\xff\xd8\xff\xe0"
OWNERS = ["MSCU", "MSCU", "MAEU", "CMAU", "HLXU", "TGHU", "ONEU", "EGHU", "APZU"]
USUAL_SETTINGS = {"limit": 100, "ways": ["date", "lane", "container"], "keep_days": 90}
CLIENTS = 32

# The server closes a connection that's idle for long, so none is used again after this many seconds.
LONGEST_IDLE = 5
this_thread = threading.local()


class Refused(Exception):
    """A call that had to succeed got another status."""

    def __init__(self, method, url, status, reply):
        super().__init__(method, url, status, reply)
        self.status = status


class Server:
    """Runs for the length of a `with`, and is then killed."""

    def __enter__(self):
        self.start()
        return self

    def __exit__(self, *_):
        self.kill()

    def start(self):
        tokens = {f"{role}_TOKENS": f"{role}:{token(role)}" for role in ["CAMERA", "STAFF", "ADMIN"]}
        self.process = subprocess.Popen(
            [os.environ["PROGRAM"]], env={**os.environ, **tokens}, stderr=open("server.log", "a")
        )
        while True:
            assert self.process.poll() is None, open("server.log").read()[-2000:]
            try:
                if send("STAFF", "GET", "/healthz")[0] == 200:
                    return
            except ConnectionError:
                connection().close()
            time.sleep(0.05)

    def kill(self):
        self.process.kill()
        self.process.wait()

    def kill_and_restart(self):
        self.kill()
        self.start()


def token(role):
    return f"{role}-0123456789abcdef"


def connection():
    """Returns this thread's connection. If that's closed, its next request opens it again."""
    if not hasattr(this_thread, "connection"):
        this_thread.connection = http.client.HTTPConnection("127.0.0.1", os.environ["PORT"], timeout=120)
    elif time.monotonic() - this_thread.last_used > LONGEST_IDLE:
        this_thread.connection.close()
    this_thread.last_used = time.monotonic()
    return this_thread.connection


def send(role, method, url, body=None):
    """Returns the status and the bytes of the reply. A dict is sent as JSON."""
    headers = {"authorization": f"Bearer {token(role)}"}
    if isinstance(body, dict):
        body, headers["content-type"] = json.dumps(body), "application/json"
    client = connection()
    client.request(method, url, body, headers)
    response = client.getresponse()
    return response.status, response.read()


def call(role, method, url, body=None):
    """Returns the JSON of the reply, or raises Refused."""
    status, reply = send(role, method, url, body)
    if not 200 <= status < 300:
        raise Refused(method, url, status, reply)
    return json.loads(reply)


def together(work, items, clients=CLIENTS):
    with ThreadPoolExecutor(clients) as pool:
        return list(pool.map(work, items))


def timed(name, work):
    began = time.time()
    result = work()
    print(f"{name}: {time.time() - began:.2f} s", flush=True)
    return result


def taken(second):
    return f"{(datetime(2027, 1, 1) + timedelta(seconds=second)).isoformat()}Z"


def upload(number, second, lane, container):
    """Returns the picture's id. Each number has different bytes."""
    query = f"taken={taken(second)}&lane={lane}&container={container}"
    return call("CAMERA", "POST", f"/pictures?{query}", JPEG + b"picture %20d" % number)["id"]


def upload_traffic(number):
    """Uploads one picture of a terminal's traffic. A truck passes every two minutes, and has four."""
    truck = random.Random(number // 4)
    container = f"{truck.choice(OWNERS)}{truck.randrange(10**7):07}"
    return upload(number, number // 4 * 120 + number % 4, truck.randint(1, 8), container)


def browse(url, limit):
    """Returns the ids under a folder, and checks each folder on the way."""
    folder = call("STAFF", "GET", url)
    assert folder["next"] is None and len(folder["folders"]) + len(folder["pictures"]) <= limit
    labels = [inner["label"] for inner in folder["folders"]]
    assert len(set(labels)) == len(labels), labels
    ids = [picture["id"] for picture in folder["pictures"]]
    for inner in folder["folders"]:
        ids += browse(inner["url"], limit)
    assert len(ids) == folder["picture_count"]
    return ids


def listed(url, field):
    """Returns the ids in one of a reply's lists, through all its pages."""
    ids = []
    while url:
        page = call("STAFF", "GET", url)
        ids += [item["id"] for item in page[field]]
        url = page["next"]
    return ids


def settled_settings(within=float("inf")):
    """Returns the settings once nothing is pending, or as they are after that many seconds."""
    deadline = time.time() + within
    while (settings := call("ADMIN", "GET", "/settings"))["pending"] and time.time() < deadline:
        time.sleep(0.1)
    return settings


def configure(limit, ways):
    """Changes the settings, and waits for them to take hold."""
    call("ADMIN", "PUT", "/settings", {**USUAL_SETTINGS, "limit": limit, "ways": ways})
    timed(f"limit {limit} by {ways}", settled_settings)
