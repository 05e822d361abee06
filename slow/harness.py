"""What the scripts in this folder share. It passes on the helpers in test/service.py too."""
import contextlib
import os
import pathlib
import sys
import tempfile

PROJECT = pathlib.Path(__file__).resolve().parent.parent
sys.path.append(str(PROJECT / "test"))
from service import *


@contextlib.contextmanager
def new_data():
    """Gives the servers that are started inside it a data folder, which is empty at first."""
    with tempfile.TemporaryDirectory() as folder:
        os.environ["DATA"] = f"{folder}/data"
        yield


@contextlib.contextmanager
def new_server():
    with new_data(), server():
        yield


def store(id, audience, **fields):
    """Adds an active campaign, with no limits or holdout unless they're given."""
    body = dict(active=True, priority=0, holdout_percent=0, limits=[], audience=audience) | fields
    call(MARKETER, "PUT", f"/campaigns/{id}", encode(body), 201)
