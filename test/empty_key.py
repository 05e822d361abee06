#!/usr/bin/env python3
"""The built server refuses an empty key, with which a sender would think its retries were safe."""
from service import SENDER, call, left_cart, server, store_boots

with server():
    store_boots()
    batch = left_cart(["ann"])
    assert call(SENDER, "POST", "/decisions", batch, status=400, key="")["error"] == "odd_key"
    assert call(SENDER, "GET", "/shoppers/ann")["contacts"] == []
    assert call(SENDER, "POST", "/decisions", batch)["decisions"][0]["campaign"] == "boots"
