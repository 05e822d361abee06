"""Helpers for the scripts that run the built server, on real sockets and files."""
import concurrent.futures
import contextlib
import datetime
import http.client
import json
import os
import subprocess
import threading
import time

MARKETER, SENDER = "marketer-token-for-tests", "sender-token-for-tests"
MAX_BODY, MAX_SHOPPERS, MAX_CAMPAIGNS = 16 << 20, 10_000, 1_000
LONG_AGO = datetime.datetime.now(datetime.timezone.utc) - datetime.timedelta(days=30)


@contextlib.contextmanager
def server():
    """Runs the server, and then kills it without warning."""
    tokens = {"MARKETER_TOKENS": f"mia:{MARKETER}", "SENDER_TOKENS": f"mailer:{SENDER}"}
    child = subprocess.Popen(os.environ["PROGRAM"], env=os.environ | tokens, stdout=subprocess.PIPE)
    try:
        assert child.stdout.readline().startswith(b"ready")
        yield child
    finally:
        child.kill()
        child.wait()


def encode(value):
    return json.dumps(value, separators=(",", ":"))


def call(token, method, path, body=None, status=200, key=None):
    headers = {"authorization": f"Bearer {token}", "content-type": "application/json"}
    if key is not None:
        headers["idempotency-key"] = key
    connection = http.client.HTTPConnection("127.0.0.1", int(os.environ["PORT"]), timeout=120)
    began = time.monotonic()
    connection.request(method, path, body, headers)
    response = connection.getresponse()
    reply = response.read()
    connection.close()
    if body and len(body) > 100_000:
        print(f"{method} {path}: {len(body):,} bytes, {time.monotonic() - began:.1f} s")
    assert response.status == status, (path, response.status, reply[:300])
    return json.loads(reply) if reply else None


def campaign(category):
    view = {"action": "view", "attributes": {"category": category}, "times": 2}
    cart = {"action": "cart", "then_no": [{"action": "purchase", "within": {"days": 3}}]}
    weekly = {"contacts": 1, "per": {"days": 7}}
    return dict(active=True, priority=0, holdout_percent=10, limits=[weekly], audience=[view, cart])


def event(number, action, **more):
    at = LONG_AGO + datetime.timedelta(seconds=number)
    return dict(id=str(number), action=action, at=at.strftime("%Y-%m-%dT%H:%M:%SZ"), **more)


def store_boots(holdout_percent=0):
    """README.md's campaign."""
    boots = campaign("boots") | dict(priority=10, holdout_percent=holdout_percent)
    call(MARKETER, "PUT", "/campaigns/boots", encode(boots), 201)


def left_cart(ids, **more_attributes):
    """A batch in which each shopper has README.md's three events."""
    attributes = dict(category="boots", **more_attributes)
    views = [event(second, "view", attributes=attributes) for second in (1, 2)]
    events = views + [event(3, "cart")]
    return encode({"shoppers": [dict(id=id, opted_out=False, events=events) for id in ids]})


def timed_call(*args, **options):
    began = time.monotonic()
    reply = call(*args, **options)
    return reply, time.monotonic() - began


def about_as_long_as(seconds):
    """The most that we allow. It leaves room for the other scripts, which run at the same time."""
    return 1 + 5 * seconds


@contextlib.contextmanager
def opt_outs_meanwhile(longest_wait):
    """Keeps opting Zed out, and checks that no request has to wait longer than this."""
    is_over = threading.Event()

    def keep_asking():
        while not is_over.wait(0.1):
            _, seconds = timed_call(SENDER, "PUT", "/shoppers/zed/opt-out", status=204)
            assert seconds <= longest_wait, f"an opt-out waited {seconds:.1f} s"

    with concurrent.futures.ThreadPoolExecutor() as pool:
        asking = pool.submit(keep_asking)
        try:
            yield
        finally:
            is_over.set()
        asking.result()
