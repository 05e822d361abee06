#!/usr/bin/env python3
"""Sends the built server its largest batches, on real sockets and files."""
from service import MARKETER, MAX_BODY, MAX_CAMPAIGNS, MAX_SHOPPERS, SENDER
from service import call, campaign, encode, event, server


def shopper(number):
    attributes = {"category": f"c{number % MAX_CAMPAIGNS}"}
    views = [event(second, "view", attributes=attributes) for second in range(17)]
    return dict(id=f"s{number}", opted_out=number % 100 == 0, events=views + [event(17, "cart")])


def most_shoppers_and_campaigns():
    batch = encode({"shoppers": [shopper(number) for number in range(MAX_SHOPPERS)]})
    with server():
        for number in range(MAX_CAMPAIGNS):
            call(MARKETER, "PUT", f"/campaigns/c{number}", encode(campaign(f"c{number}")), 201)
        call(MARKETER, "PUT", "/campaigns/extra", encode(campaign("hats")), 409)
        trial = call(MARKETER, "POST", "/campaigns/c7/trial", batch)
        report = call(SENDER, "POST", "/decisions", batch, key="first")
        assert report["selected"] + sum(report["excluded"].values()) == MAX_SHOPPERS
        assert report["selected"] + report["excluded"]["held_out"] == 9_900
        assert trial["selected"] == sum(line["campaign"] == "c7" for line in report["decisions"])

    with server():
        assert call(SENDER, "POST", "/decisions", batch, key="first") == report
        again = call(SENDER, "POST", "/decisions", batch, key="second")
        assert again["selected"] == 0 and again["excluded"]["contact_limit"] == report["selected"]

        crowd = [dict(id=f"s{n}", opted_out=False, events=[]) for n in range(MAX_SHOPPERS + 1)]
        call(SENDER, "POST", "/decisions", encode({"shoppers": crowd}), 400)
        call(SENDER, "POST", "/decisions", batch.ljust(MAX_BODY + 1), 413)


def longest_history_and_audience():
    """Nearly every event is a matching one, so this has the largest reply too."""
    events = [event(second, "tap") for second in range(280_000)]
    batch = encode({"shoppers": [dict(id="busy", opted_out=False, events=events[::-1])]})
    waits = [{"action": "call", "within": {"minutes": 1}}] * 10
    steps = [{"action": "tap", "times": 13_900, "then_no": waits}] * 20
    taps = campaign("") | dict(priority=1, holdout_percent=0, audience=steps)
    with server():
        call(MARKETER, "PUT", "/campaigns/c0", encode(taps))
        report = call(SENDER, "POST", "/decisions", batch, key="long")
        assert [len(step) for step in report["decisions"][0]["events"]] == [13_900] * 20
        assert call(SENDER, "POST", "/decisions", batch, key="long") == report

        # Here nearly any event could end each step, which is the most for the search to hold.
        call(MARKETER, "PUT", "/campaigns/c0", encode(taps).replace("13900", "1"))
        assert call(MARKETER, "POST", "/campaigns/c0/trial", batch)["contact_limit"] == 1


def most_attributes():
    """Tiny attributes take the most memory for their size."""
    attributes = {f"{number:x}": "" for number in range(6_500)}
    picky = campaign("") | dict(holdout_percent=0)
    picky["audience"] = [{"action": "tap", "attributes": attributes, "times": 275}]
    events = [event(second, "tap", attributes=attributes) for second in range(275)]
    batch = encode({"shoppers": [dict(id="detailed", opted_out=False, events=events)]})
    with server():
        for number in range(MAX_CAMPAIGNS):
            call(MARKETER, "PUT", f"/campaigns/c{number}", encode(picky))
        assert call(SENDER, "POST", "/decisions", batch, key="detailed")["selected"] == 1


def slowest_to_read():
    """One event with as many attributes as fit."""
    attributes = {f"{number:x}": "" for number in range(1_480_000)}
    events = [event(0, "tap", attributes=attributes)]
    batch = encode({"shoppers": [dict(id="wordy", opted_out=False, events=events)]})
    with server():
        assert call(MARKETER, "POST", "/campaigns/c0/trial", batch)["submitted"] == 1
        assert call(SENDER, "POST", "/decisions", batch, key="wordy")["submitted"] == 1


if __name__ == "__main__":
    most_shoppers_and_campaigns()
    longest_history_and_audience()
    most_attributes()
    slowest_to_read()
