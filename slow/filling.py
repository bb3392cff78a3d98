"""What the scripts here share, to fill the built server's memory. It isn't a test.

Importing it also lets them import test/harness.py.
"""
import contextlib
import itertools
import os
import sys
import tempfile

PROJECT = os.path.dirname(os.path.dirname(os.path.abspath(__file__)))
sys.path.insert(0, os.path.join(PROJECT, "test"))
from harness import CLIENTS, Refused, Server, together, upload_traffic


@contextlib.contextmanager
def small_server():
    """Runs tmp/main in an empty folder, with 64M of memory unless STET_MEMORY says otherwise."""
    os.environ["PROGRAM"] = os.path.join(PROJECT, "tmp/main")
    os.environ.setdefault("STET_MEMORY", "64M")
    os.environ.setdefault("PORT", "8080")
    with tempfile.TemporaryDirectory() as folder:
        os.chdir(folder)
        with Server():
            yield


class Cameras:
    """Uploads new pictures, and keeps the ids of those that were stored."""

    def __init__(self):
        self.numbers = itertools.count()
        self.ids = []

    def try_upload(self):
        """Returns False if there was no room for it."""
        try:
            self.ids.append(upload_traffic(next(self.numbers)))
            return True
        except Refused as refusal:
            if refusal.status != 507:
                raise
            return False

    def upload_until_full(self):
        """Returns once each of the cameras has been refused."""
        def until_refused(_camera):
            while self.try_upload():
                pass

        together(until_refused, range(CLIENTS))
