#!/usr/bin/env python3
"""Full batches that enroll and settle all of their shoppers. The shortest window is a minute."""
import datetime
import statistics
import time

from harness import MARKETER, MAX_SHOPPERS, SENDER, about_as_long_as, call, encode, event
from harness import new_server, opt_outs_meanwhile, store, timed_call

CART = event(0, "cart")


def store_with_goal(id, priority=0):
    goal = dict(action="purchase", within={"minutes": 1})
    store(id, [dict(action="cart")], priority=priority, holdout_percent=10, goal=goal)


def send(ids, events=(CART,), **fields):
    batch = dict(shoppers=[dict(id=id, opted_out=False, events=events) for id in ids], **fields)
    return timed_call(SENDER, "POST", "/decisions", encode(batch), key=str(time.time_ns()))[1]


def total(id, status):
    results = call(MARKETER, "GET", f"/campaigns/{id}/results")
    return results["contacted"][status] + results["held_out"][status]


def times_to_show():
    paths = ["/campaigns/boots/results", "/campaigns/boots/results/few-0"]
    return [statistics.median(timed_call(SENDER, "GET", p)[1] for _ in range(99)) for p in paths]


def a_million_shoppers():
    store_with_goal("boots")
    send(f"few-{number}" for number in range(10))
    for_ten = times_to_show()

    batches = [[f"b{batch}-{number}" for number in range(MAX_SHOPPERS)] for batch in range(100)]
    longest = about_as_long_as(send(batches[0]))
    with opt_outs_meanwhile(longest):
        enrolling = max(send(ids) for ids in batches[1:])
        assert total("boots", "pending") == 1_000_010
        time.sleep(60)
        settling = max(settle_as_buyers(ids) for ids in batches)

    for_a_million = times_to_show()
    print(f"Enrolled in {enrolling:.1f} s, settled in {settling:.1f} s, shown in {for_a_million}")
    assert max(enrolling, settling) <= longest
    assert all(many <= 3 * few for few, many in zip(for_ten, for_a_million))
    assert total("boots", "converted") == 1_000_000 and total("boots", "pending") == 10


def settle_as_buyers(ids):
    enrolled_at = call(SENDER, "GET", f"/campaigns/boots/results/{ids[0]}")["enrolled_at"]
    bought_at = datetime.datetime.fromisoformat(enrolled_at) + datetime.timedelta(minutes=1)
    return send(ids, [CART, dict(id="1", action="purchase", at=bought_at.isoformat())])


def many_enrollments_each():
    """With the longest ids, the last batch saves more than the store would allow by default."""
    ids = [f"s{number}".ljust(128, "-") for number in range(MAX_SHOPPERS)]
    campaigns = [f"c{number}".ljust(128, "-") for number in range(300)]
    with opt_outs_meanwhile(longest_wait=10):
        for priority, id in enumerate(campaigns):
            store_with_goal(id, priority)
            enrolling = send(ids, as_of=CART["at"])
        time.sleep(60)
        settling = send(ids)

    print(f"Enrolled for the 300th time in {enrolling:.1f} s, and settled all in {settling:.1f} s")
    assert all(total(id, "not_converted") == MAX_SHOPPERS for id in campaigns)


for run in (a_million_shoppers, many_enrollments_each):
    with new_server():
        run()
