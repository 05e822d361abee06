#!/usr/bin/env python3
"""Whatever came before it, a full batch gets the right answer about as quickly as on a new server.

This draws the earlier requests: their shoppers, how large their replies are, and their keys. After
each, it times an ordinary batch or trial. To draw other nights, pass their seeds.
"""
import os
import random
import sys

from service import MARKETER, MAX_SHOPPERS, SENDER, about_as_long_as, call, campaign, encode
from service import left_cart, opt_outs_meanwhile, server, store_boots, timed_call


class Night:
    def __init__(self, seed):
        self.seed, self.random = seed, random.Random(seed)
        self.draws = 0
        self.contacted = set()
        self.retries = []

    def draw_ids(self, count):
        """Shoppers who sort after, before or among the earlier ones, or who were in a batch."""
        self.draws += 1
        kind = self.random.choice(["after", "before", "among", "known"])
        if kind == "known" and self.retries:
            return self.random.choice(self.retries)[0][:count]
        prefix = {"after": f"y{self.draws:04}", "before": f"a{9999 - self.draws}"}.get(kind, "m")
        return [f"{prefix}-{self.random.getrandbits(64):x}" for _ in range(count)]

    def decide(self, ids, padding=0):
        batch = left_cart(ids, note="x" * padding)
        key = f"{self.random.getrandbits(64):x}" if self.random.random() < 0.8 else None
        report, seconds = timed_call(SENDER, "POST", "/decisions", batch, key=key)
        expected = [(id, "contact_limit" if id in self.contacted else "selected") for id in ids]
        assert [(line["shopper"], line["outcome"]) for line in report["decisions"]] == expected
        self.contacted.update(ids)
        if key:
            self.retries.append((ids, batch, key, hash(encode(report))))
        return seconds

    def trial(self, ids):
        trial, seconds = timed_call(MARKETER, "POST", "/campaigns/boots/trial", left_cart(ids))
        limited = len(self.contacted.intersection(ids))
        assert (trial["selected"], trial["contact_limit"]) == (len(ids) - limited, limited)
        return seconds

    def any_batch(self):
        """A few shoppers or many, whose matching events come to as much as 12 MB."""
        count = self.random.choice([1, 100, 2_500, MAX_SHOPPERS])
        size = self.random.choice([0, 500_000, 12_000_000])
        self.decide(self.draw_ids(count), padding=size // (2 * count))

    def large_campaign(self):
        self.draws += 1
        body = encode(campaign("x" * 65_000))
        call(MARKETER, "PUT", f"/campaigns/c{self.draws}", body, 201, key=f"c{self.draws}")

    def retry(self):
        if self.retries:
            _, batch, key, first = self.random.choice(self.retries)
            assert hash(encode(call(SENDER, "POST", "/decisions", batch, key=key))) == first

    def go_on(self, longest):
        with opt_outs_meanwhile(longest):
            for _ in range(8):
                self.random.choice([self.any_batch] * 3 + [self.large_campaign, self.retry])()
                ordinary = self.random.choice([self.decide, self.decide, self.trial])
                seconds = ordinary(self.draw_ids(MAX_SHOPPERS))
                took = f"`{ordinary.__name__}` took {seconds:.1f} s, over {longest:.1f}"
                assert seconds <= longest, f"in night {self.seed}, {took}"


for seed in sys.argv[1:] or ["1", "2", "3"]:
    os.environ["DATA"] = f"night-{seed}"
    night = Night(seed)
    with server():
        store_boots()
        longest = about_as_long_as(night.decide(night.draw_ids(MAX_SHOPPERS)))
        night.go_on(longest)

    with server():
        night.go_on(longest)
