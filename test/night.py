#!/usr/bin/env python3
"""A night's run on the built server: full batches one after another, each with its own key."""
from service import MAX_SHOPPERS, SENDER, about_as_long_as, call, left_cart, opt_outs_meanwhile
from service import server, store_boots, timed_call


def send(number, key=None):
    batch = left_cart(f"b{number}-{shopper}" for shopper in range(1, MAX_SHOPPERS + 1))
    return timed_call(SENDER, "POST", "/decisions", batch, key=key or f"batch-{number}")


with server():
    store_boots()
    first, seconds = send(1)
    assert first["submitted"] == first["selected"] == 10_000
    longest = about_as_long_as(seconds)

    with opt_outs_meanwhile(longest):
        for number in range(2, 31):
            report, seconds = send(number)
            assert report["submitted"] == report["selected"] == 10_000
            assert seconds <= longest, f"batch {number} took {seconds:.1f} s, over {longest:.1f}"
            if number == 3:
                third = report

    assert send(3)[0] == third
    assert len(call(SENDER, "GET", "/shoppers/b3-1")["contacts"]) == 1

    report, seconds = send(3, key="again-3")
    assert report["selected"] == 0 and report["excluded"]["contact_limit"] == 10_000
    assert seconds <= longest, f"known shoppers took {seconds:.1f} s, over {longest:.1f}"

with server():
    assert send(1)[0] == first
    assert send(31)[0]["selected"] == 10_000

    report = call(SENDER, "POST", "/decisions", left_cart(["zed", "b30-1", "amy"]))
    outcomes = [line["outcome"] for line in report["decisions"]]
    assert outcomes == ["opted_out", "contact_limit", "selected"]
