#!/usr/bin/env python3
"""One batch fixes the goals of all the campaigns, which are as large as they can be."""
from largest import shopper
from service import MARKETER, MAX_CAMPAIGNS, MAX_SHOPPERS, SENDER, call, campaign, encode, server

goal = dict(action="purchase", attributes={"note": "x" * 65_200}, within={"days": 100_000})
shoppers = [shopper(n) | dict(id=f"new{n}", opted_out=False) for n in range(MAX_SHOPPERS)]
with server():
    for number in range(MAX_CAMPAIGNS):
        body = encode(campaign(f"c{number}") | dict(goal=goal))
        call(MARKETER, "PUT", f"/campaigns/c{number}", body, 201)
    for key in ("enrolled", "enrolled-again"):
        call(SENDER, "POST", "/decisions", encode({"shoppers": shoppers}), key=key)

with server():
    assert call(MARKETER, "GET", "/campaigns")["campaigns"][-1]["goal"] == goal
    for number in range(MAX_CAMPAIGNS):
        results = call(MARKETER, "GET", f"/campaigns/c{number}/results")
        assert results["contacted"]["pending"] + results["held_out"]["pending"] == 10
