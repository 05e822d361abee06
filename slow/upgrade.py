#!/usr/bin/env python3
"""Data from the last version that kept a reply in one row still opens, slows no batch, and can
take goals."""
import os
import pathlib
import subprocess
import sys
import tempfile

PROJECT = pathlib.Path(__file__).resolve().parent.parent
sys.path.append(str(PROJECT / "test"))
from service import MAX_SHOPPERS, SENDER, about_as_long_as, call, left_cart, server, store_boots
from service import MARKETER, encode, timed_call

OLD_VERSION = "35cb8f7"


def send(number, key):
    batch = left_cart(f"b{number}-{shopper}" for shopper in range(MAX_SHOPPERS))
    return timed_call(SENDER, "POST", "/decisions", batch, key=key)


with tempfile.TemporaryDirectory() as folder:
    subprocess.run(["git", "clone", "--quiet", PROJECT, folder], check=True)
    subprocess.run(["git", "checkout", "--quiet", OLD_VERSION], cwd=folder, check=True)
    subprocess.run(["stet", "build"], cwd=folder, check=True)

    new_program = os.environ["PROGRAM"]
    os.environ.update(PROGRAM=f"{folder}/tmp/main", DATA=f"{folder}/data")
    with server():
        store_boots()
        call(SENDER, "PUT", "/shoppers/b2-0/opt-out", status=204)
        first, seconds = send(1, "first")
        longest = about_as_long_as(seconds)

    os.environ["PROGRAM"] = new_program
    with server():
        assert send(1, "first")[0] == first
        assert send(1, "again")[0]["excluded"]["contact_limit"] == 10_000
        report, seconds = send(2, "second")
        assert report["selected"] == 9_999 and report["excluded"]["opted_out"] == 1
        assert seconds <= longest, f"a batch took {seconds:.1f} s, over {longest:.1f}"

        record = call(SENDER, "GET", "/shoppers/b2-0")
        assert record["opted_out_since"] and record["opted_out_until"] is None
        call(MARKETER, "PUT", "/shoppers/b2-0/opt-out?until=9999-01-01T00:00:00Z", status=409)

        boots = call(MARKETER, "GET", "/campaigns/boots")
        assert "goal" not in boots
        goal = dict(action="purchase", within={"days": 7})
        call(MARKETER, "PUT", "/campaigns/boots", encode(boots | dict(goal=goal)))
        send(3, "third")
        assert call(SENDER, "GET", "/campaigns/boots/results")["contacted"]["pending"] == 10_000
        call(SENDER, "GET", "/campaigns/boots/results/b1-0", status=404)
