#!/usr/bin/env python3
"""A slow batch or trial is answered though the store compacts its files during the search.

It first does that a minute after it starts, and ends any read that's still going 10 s later.
"""
import concurrent.futures
import time

from harness import MARKETER, MAX_CAMPAIGNS, MAX_SHOPPERS, SENDER, call, encode
from harness import new_server, opt_outs_meanwhile, store

NO_PURCHASE = dict(action="purchase", within={"hours": 1})
TWO_VIEWS, ONE_MORE = dict(action="view", times=2), dict(action="view", then_no=[NO_PURCHASE])
VIEWS = [dict(id=str(day), action="view", at=f"2026-12-{day:02}T00:00:00Z") for day in range(1, 26)]


def browsers(numbers):
    shoppers = [dict(id=f"s{n}", opted_out=n == 0, events=VIEWS) for n in numbers]
    return encode({"shoppers": shoppers})


def decide(batch):
    report = call(SENDER, "POST", "/decisions", batch, key=str(time.time_ns()))
    assert (report["excluded"]["opted_out"], report["excluded"]["no_match"]) == (1, 9_999)
    assert call(SENDER, "GET", "/shoppers/s0")["opted_out_since"]


def wait_until(moment):
    time.sleep(max(moment - time.monotonic(), 0))


def a_batch(batch, search_at):
    wait_until(search_at)
    decide(batch)


def a_trial(batch, search_at):
    """Everyone matches this campaign, which ranks last, so all of its rivals are searched."""
    call(MARKETER, "DELETE", "/campaigns/c0", status=204)
    store("viewers", [TWO_VIEWS], active=False)
    wait_until(search_at)
    trial = call(MARKETER, "POST", "/campaigns/viewers/trial", batch)
    assert (trial["opted_out"], trial["selected"]) == (1, 9_999)


def an_overtaken_batch(batch, search_at):
    """It's sent one search earlier, so that its second search meets the compaction."""
    began = time.monotonic()
    decide(batch)
    wait_until(search_at - (time.monotonic() - began))
    with concurrent.futures.ThreadPoolExecutor() as pool:
        deciding = pool.submit(decide, batch)
        time.sleep(2)
        call(MARKETER, "DELETE", "/campaigns/c0", status=204)
        deciding.result()


for send in (a_batch, a_trial, an_overtaken_batch):
    with new_server():
        started = time.monotonic()
        for number in range(MAX_CAMPAIGNS):
            store(f"c{number}", [TWO_VIEWS, ONE_MORE, dict(action="cart")])
        call(SENDER, "POST", "/decisions", browsers([1]), key="first")
        with opt_outs_meanwhile(longest_wait=1):
            send(browsers(range(MAX_SHOPPERS)), search_at=started + 57)
