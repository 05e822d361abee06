"""Helpers for the scripts that run the built server, on real sockets and files."""
import contextlib
import datetime
import http.client
import json
import os
import subprocess
import time

MARKETER, SENDER = "marketer-token-for-tests", "sender-token-for-tests"
MAX_BODY, MAX_SHOPPERS, MAX_CAMPAIGNS = 16 << 20, 10_000, 1_000
LONG_AGO = datetime.datetime.now(datetime.timezone.utc) - datetime.timedelta(days=30)


@contextlib.contextmanager
def server():
    """Runs the server, and then kills it without warning."""
    tokens = {"MARKETER_TOKENS": f"mia:{MARKETER}", "SENDER_TOKENS": f"mailer:{SENDER}"}
    child = subprocess.Popen(os.environ["PROGRAM"], env=os.environ | tokens, stdout=subprocess.PIPE)
    try:
        assert child.stdout.readline().startswith(b"ready")
        yield child
    finally:
        child.kill()
        child.wait()


def encode(value):
    return json.dumps(value, separators=(",", ":"))


def call(token, method, path, body=None, status=200, key=None):
    headers = {"authorization": f"Bearer {token}", "content-type": "application/json"}
    if key:
        headers["idempotency-key"] = key
    connection = http.client.HTTPConnection("127.0.0.1", int(os.environ["PORT"]), timeout=120)
    began = time.monotonic()
    connection.request(method, path, body, headers)
    response = connection.getresponse()
    reply = response.read()
    connection.close()
    if body and len(body) > 100_000:
        print(f"{method} {path}: {len(body):,} bytes, {time.monotonic() - began:.1f} s")
    assert response.status == status, (path, response.status, reply[:300])
    return json.loads(reply) if reply else None


def campaign(category):
    view = {"action": "view", "attributes": {"category": category}, "times": 2}
    cart = {"action": "cart", "then_no": [{"action": "purchase", "within": {"days": 3}}]}
    weekly = {"contacts": 1, "per": {"days": 7}}
    return dict(active=True, priority=0, holdout_percent=10, limits=[weekly], audience=[view, cart])


def event(number, action, **more):
    at = LONG_AGO + datetime.timedelta(seconds=number)
    return dict(id=str(number), action=action, at=at.strftime("%Y-%m-%dT%H:%M:%SZ"), **more)
