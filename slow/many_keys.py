#!/usr/bin/env python3
"""A full batch is decided even after a day of very many small ones, each with its own key."""
import concurrent.futures

from harness import MAX_SHOPPERS, SENDER, call, left_cart, new_server, store_boots


def send_one(number):
    return call(SENDER, "POST", "/decisions", left_cart([f"s{number}"]), key=f"small-{number}")


with new_server():
    store_boots()
    first = send_one(0)
    with concurrent.futures.ThreadPoolExecutor(16) as pool:
        assert all(report["selected"] == 1 for report in pool.map(send_one, range(1, 110_000)))

    batch = left_cart(f"b{number}" for number in range(MAX_SHOPPERS))
    assert call(SENDER, "POST", "/decisions", batch, key="full")["selected"] == MAX_SHOPPERS
    assert send_one(0) == first
