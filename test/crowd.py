#!/usr/bin/env python3
"""Whatever overtakes a crowd of batches, an opt-out doesn't wait while they're searched again."""
import concurrent.futures
import time

from service import MARKETER, MAX_CAMPAIGNS, SENDER, call, campaign, encode, event
from service import opt_outs_meanwhile, server, timed_call

BATCHES, SHOPPERS = 8, 300


def browsers(prefix):
    """Long histories that only the last campaign matches: slow to search, and quick to save."""
    views = [event(second, "view", attributes={"category": "c0"}) for second in range(200)]
    events = views + [event(200, "cart")]
    shoppers = [dict(id=f"{prefix}{n}", opted_out=False, events=events) for n in range(SHOPPERS)]
    return encode({"shoppers": shoppers})


def store_campaigns():
    for number in range(MAX_CAMPAIGNS):
        body = campaign(f"c{number}") | dict(priority=number, holdout_percent=0)
        call(MARKETER, "PUT", f"/campaigns/c{number}", encode(body), 201)


def selected_at_once(batches, longest_wait, meanwhile=lambda: None):
    """Calls `meanwhile` while the batches are being searched."""
    with opt_outs_meanwhile(longest_wait), concurrent.futures.ThreadPoolExecutor(BATCHES) as pool:
        reports = [pool.submit(call, SENDER, "POST", "/decisions", batch) for batch in batches]
        time.sleep(0.5)
        meanwhile()
        return sum(report.result()["selected"] for report in reports)


def another_batch(longest_wait):
    """The first to be saved uses up the limits that the others were counting on."""
    assert selected_at_once([browsers("same")] * BATCHES, longest_wait) == SHOPPERS


def a_marketer(longest_wait):
    """Any change to the policy or an active campaign overtakes every batch."""
    batches = [browsers(f"b{number}-") for number in range(BATCHES)]
    remove = lambda: call(MARKETER, "DELETE", "/campaigns/c1", status=204)
    assert selected_at_once(batches, longest_wait, remove) == BATCHES * SHOPPERS


with server():
    store_campaigns()
    _, one_search = timed_call(MARKETER, "POST", "/campaigns/c0/trial", browsers("tried"))
    for overtaken_by in (a_marketer, another_batch):
        overtaken_by(longest_wait=1 + 2 * one_search)
