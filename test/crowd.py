#!/usr/bin/env python3
"""An opt-out doesn't wait while batches that overlap are searched."""
import concurrent.futures

from service import MARKETER, MAX_CAMPAIGNS, SENDER, call, campaign, encode, event
from service import opt_outs_meanwhile, server, timed_call

BATCHES, SHOPPERS = 8, 300


def browsers(prefix):
    """Long histories that only the last campaign matches: slow to search, and quick to save."""
    views = [event(second, "view", attributes={"category": "c0"}) for second in range(200)]
    events = views + [event(200, "cart")]
    shoppers = [dict(id=f"{prefix}{n}", opted_out=False, events=events) for n in range(SHOPPERS)]
    return encode({"shoppers": shoppers})


def store_campaigns():
    for number in range(MAX_CAMPAIGNS):
        body = campaign(f"c{number}") | dict(priority=number, holdout_percent=0)
        call(MARKETER, "PUT", f"/campaigns/c{number}", encode(body), 201)


def selected_at_once(batches, longest_wait):
    with opt_outs_meanwhile(longest_wait), concurrent.futures.ThreadPoolExecutor(BATCHES) as pool:
        reports = [pool.submit(call, SENDER, "POST", "/decisions", batch) for batch in batches]
        return sum(report.result()["selected"] for report in reports)


with server():
    store_campaigns()
    _, one_search = timed_call(MARKETER, "POST", "/campaigns/c0/trial", browsers("tried"))
    longest_wait = 1 + one_search

    # The first to be saved uses up the limits that the others were counting on.
    assert selected_at_once([browsers("same")] * BATCHES, longest_wait) == SHOPPERS
