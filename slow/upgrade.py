#!/usr/bin/env python3
"""Data from earlier versions still opens, and keeps its meaning."""
import contextlib
import os
import subprocess
import tempfile

from harness import MARKETER, MAX_SHOPPERS, PROJECT, SENDER, about_as_long_as, call, campaign
from harness import encode, left_cart, new_data, server, store_boots, timed_call

PROGRAM = os.environ["PROGRAM"]
GOAL = dict(action="purchase", within={"days": 7})


@contextlib.contextmanager
def earlier_server(version):
    """Builds and runs that version, whose data `server` then opens."""
    with tempfile.TemporaryDirectory() as folder:
        subprocess.run(["git", "clone", "--quiet", PROJECT, folder], check=True)
        subprocess.run(["git", "checkout", "--quiet", version], cwd=folder, check=True)
        subprocess.run(["stet", "build"], cwd=folder, check=True)
        os.environ["PROGRAM"] = f"{folder}/tmp/main"
        with server():
            yield
    os.environ["PROGRAM"] = PROGRAM


def send(number, key):
    batch = left_cart(f"b{number}-{shopper}" for shopper in range(MAX_SHOPPERS))
    return timed_call(SENDER, "POST", "/decisions", batch, key=key)


def put(id, status, **fields):
    body = campaign("boots") | dict(holdout_percent=0) | fields
    reply = call(MARKETER, "PUT", f"/campaigns/{id}", encode(body), status)
    assert status != 409 or reply["error"] == "goal_fixed"


def replies_in_one_row():
    """They slow no batch, and the data can take goals."""
    with earlier_server("35cb8f7"):
        store_boots()
        call(SENDER, "PUT", "/shoppers/b2-0/opt-out", status=204)
        first, seconds = send(1, "first")
        longest = about_as_long_as(seconds)

    with server():
        put("boots", 409, goal=GOAL)
        assert send(1, "first")[0] == first
        assert send(1, "again")[0]["excluded"]["contact_limit"] == 10_000
        report, seconds = send(2, "second")
        assert report["selected"] == 9_999 and report["excluded"]["opted_out"] == 1
        assert seconds <= longest, f"a batch took {seconds:.1f} s, over {longest:.1f}"

        record = call(SENDER, "GET", "/shoppers/b2-0")
        assert record["opted_out_since"] and record["opted_out_until"] is None
        call(MARKETER, "PUT", "/shoppers/b2-0/opt-out?until=9999-01-01T00:00:00Z", status=409)

        assert "goal" not in call(MARKETER, "GET", "/campaigns/boots")
        put("boots2", 201, priority=11, goal=GOAL)
        send(3, "third")
        assert call(SENDER, "GET", "/campaigns/boots2/results")["contacted"]["pending"] == 10_000
        call(SENDER, "GET", "/campaigns/boots2/results/b1-0", status=404)


def goals_added_late():
    """A contact fixes its campaign's goal, or its lack of one, as that version left it."""
    with earlier_server("b91a665"):
        for priority, id in enumerate(["boots", "removed", "late", "skewed"]):
            put(id, 201, priority=priority)
            report = call(SENDER, "POST", "/decisions", left_cart(["ann"]))
            assert report["decisions"][0]["campaign"] == id
        call(MARKETER, "DELETE", "/campaigns/removed", status=204)
        put("late", 200, goal=GOAL)
        put("skewed", 200, priority=9, goal=GOAL)
        put("unused", 201, active=False)
        call(SENDER, "POST", "/decisions", left_cart(["bob"]))
        skewed = call(MARKETER, "GET", "/campaigns/skewed/results")
        assert skewed["contacted"]["pending"] == 1

    with server():
        put("boots", 409, priority=5, goal=GOAL)
        assert call(MARKETER, "GET", "/campaigns/boots")["priority"] == 0
        call(MARKETER, "GET", "/campaigns/boots/results", status=404)
        put("boots", 200, priority=5)
        put("unused", 200, goal=GOAL)
        put("late", 409)
        for id in ("boots", "late"):
            call(MARKETER, "DELETE", f"/campaigns/{id}", status=204)

    with server():
        for id in ("boots", "removed"):
            put(id, 409, goal=GOAL)
            put(id, 201)
        put("boots2", 201, goal=GOAL)
        assert call(MARKETER, "GET", "/campaigns/late/results")["contacted"]["pending"] == 0
        put("late", 409, goal=GOAL | dict(action="visit"))
        put("late", 201, goal=GOAL)
        assert call(MARKETER, "GET", "/campaigns/skewed/results") == skewed


for upgrade in (replies_in_one_row, goals_added_late):
    with new_data():
        upgrade()
