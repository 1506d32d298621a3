"""Starts the built server and calls its exports, for the scripts beside this file."""
import contextlib
import http.cookiejar
import json
import os
import re
import subprocess
import time
import urllib.request
import uuid
from pathlib import Path

URL = os.environ["URL"].rstrip("/")
LOG = Path("server.log")
browser = urllib.request.build_opener(
    urllib.request.ProxyHandler({}), urllib.request.HTTPCookieProcessor(http.cookiejar.CookieJar())
)


class Refused(Exception):
    pass


def call(export, **arguments):
    headers = {"Content-Type": "application/json", "Idempotency-Key": str(uuid.uuid4())}
    request = urllib.request.Request(f"{URL}/_calls/{export}", json.dumps(arguments).encode(), headers)
    try:
        return json.loads(browser.open(request, timeout=30).read() or "null")
    except urllib.error.HTTPError as refusal:
        raise Refused(f"{export}: {refusal.code} {refusal.read().decode()}") from None


def wait_for(find):
    for _ in range(300):
        try:
            if found := find():
                return found
        except OSError:
            pass
        time.sleep(0.1)
    raise SystemExit(f"Gave up waiting. The server logged:\n{LOG.read_text()}")


def join():
    account = {"name": "Ann", "email": "ann@example.com", "password": "a-long-password"}
    call("account/join", **account, code=None)
    mail = wait_for(lambda: re.search(r"\b\w{4}-\w{4}-\w{4}\b", LOG.read_text()))
    call("account/join", **account, code=mail[0])


@contextlib.contextmanager
def signed_in_server():
    with LOG.open("w") as log:
        settings = os.environ | {"SMTP": "log"}
        server = subprocess.Popen([os.environ["PROGRAM"]], env=settings, stdout=log, stderr=log)
    try:
        wait_for(lambda: browser.open(f"{URL}/healthz", timeout=5))
        join()
        yield server
    finally:
        server.terminate()
        server.wait()


def gas_bill(first, last, amount=100):
    period = {"first": first, "last": last}
    return {"utility": "gas", "period": period, "fixed": amount, "usage": amount, "note": ""}


def add_and_close(house, first, last, amount=100):
    bill_id = call("bills/add", house_id=house, bill=gas_bill(first, last, amount))
    review = call("statements/one", house_id=house, id=bill_id)["stage"]["open"]
    assert sum(cents for _, cents in review["amounts"]) == 200 * amount
    call("bills/close", house_id=house, id=bill_id, seen=review)
