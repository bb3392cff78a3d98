#!/usr/bin/env python3
"""Has the built server check as much as it ever does for one upload: 16 files of 32 MiB.

It needs 600 MB of disk. After `stet build`, run it from the project's top.
"""
import glob
import os
import shutil
import sys
import tempfile
import time

sys.dont_write_bytecode = True
sys.path.insert(0, os.path.abspath("test"))
from terminal import JPEG, call, send, start

URL = "/pictures?taken=2027-01-01T00:00:00Z&lane=1"
NOISE = os.urandom((32 << 20) - len(JPEG) - 2)


def largest(number):
    return JPEG + b"%2d" % number + NOISE


os.environ.update(PROGRAM=os.path.abspath("tmp/main"))
os.environ.setdefault("PORT", "8080")
with tempfile.TemporaryDirectory() as folder:
    os.chdir(folder)
    server = start()
    try:
        sent = [call("CAMERA", "POST", URL, largest(number)) for number in range(16)]

        # A file is damaged too if it's a whole copy of another picture's.
        shutil.copyfile(*glob.glob("data/blobs/[0-9a-f]*")[:2])
        for number, picture in enumerate(sent):
            began = time.time()
            assert call("CAMERA", "POST", URL, largest(number)) == picture
            took = time.time() - began
            assert send("STAFF", "GET", picture["image"]) == (200, largest(number))
        print(f"the last retry took {took:.2f} s")
    finally:
        server.kill()
        server.wait()
