#!/usr/bin/env python3
"""A full batch of shoppers who are all on a break, by the real clock and through a crash."""
import concurrent.futures
import datetime
import time

from service import MARKETER, MAX_SHOPPERS, SENDER, call, left_cart, server, store_boots

IDS = [f"s{number}" for number in range(MAX_SHOPPERS)]


def take_break(id, seconds):
    end = datetime.datetime.now(datetime.timezone.utc) + datetime.timedelta(seconds=seconds)
    call(SENDER, "PUT", f"/shoppers/{id}/opt-out?until={end:%Y-%m-%dT%H:%M:%S.%fZ}", status=204)


with server(), concurrent.futures.ThreadPoolExecutor(8) as pool:
    store_boots()
    list(pool.map(lambda id: take_break(id, 86_400), IDS))

with server():
    batch = left_cart(IDS)
    assert call(MARKETER, "POST", "/campaigns/boots/trial", batch)["opted_out"] == MAX_SHOPPERS

    take_break("s0", 5)
    time.sleep(5.1)
    report = call(SENDER, "POST", "/decisions", batch)
    assert report["decisions"][0]["campaign"] == "boots"
    assert report["excluded"]["opted_out"] == MAX_SHOPPERS - 1

    # These opt-outs replace every break.
    call(SENDER, "POST", "/decisions", batch.replace("false", "true"))
    for id in (IDS[0], IDS[-1]):
        record = call(SENDER, "GET", f"/shoppers/{id}")
        assert record["opted_out_since"] and record["opted_out_until"] is None
