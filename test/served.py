"""Starts the built server and calls its exports, for the scripts beside this file."""
import contextlib
import http.cookiejar
import json
import os
import re
import subprocess
import time
import urllib.request
import uuid
from pathlib import Path

URL = os.environ["URL"].rstrip("/")
LOG = Path("server.log")


def new_browser():
    cookies = urllib.request.HTTPCookieProcessor(http.cookiejar.CookieJar())
    return urllib.request.build_opener(urllib.request.ProxyHandler({}), cookies)


ann = new_browser()


class Refused(Exception):
    pass


def call(export, browser=ann, **arguments):
    headers = {"Content-Type": "application/json", "Idempotency-Key": str(uuid.uuid4())}
    request = urllib.request.Request(f"{URL}/_calls/{export}", json.dumps(arguments).encode(), headers)
    try:
        return json.loads(browser.open(request, timeout=30).read() or "null")
    except urllib.error.HTTPError as refusal:
        raise Refused(f"{export}: {refusal.code} {refusal.read().decode()}") from None


def wait_for(find):
    for _ in range(300):
        try:
            if found := find():
                return found
        except OSError:
            pass
        time.sleep(0.1)
    raise SystemExit(f"Gave up waiting. The server logged:\n{LOG.read_text()}")


def join(name, browser):
    account = {"name": name, "email": f"{name.lower()}@example.com", "password": "a-long-password"}
    logged = len(LOG.read_text())
    call("account/join", browser, **account, code=None)
    mail = wait_for(lambda: re.search(r"(?<![\w-])\w{4}-\w{4}-\w{4}(?![\w-])", LOG.read_text()[logged:]))
    call("account/join", browser, **account, code=mail[0])


@contextlib.contextmanager
def signed_in_server():
    with LOG.open("w") as log:
        settings = os.environ | {"SMTP": "log"}
        server = subprocess.Popen([os.environ["PROGRAM"]], env=settings, stdout=log, stderr=log)
    try:
        wait_for(lambda: ann.open(f"{URL}/healthz", timeout=5))
        join("Ann", ann)
        yield server
    finally:
        server.terminate()
        server.wait()


def gas_bill(first, last, amount=100):
    period = {"first": first, "last": last}
    return {"utility": "gas", "period": period, "fixed": amount, "usage": amount, "note": ""}


def add_and_close(house, first, last, amount=100):
    bill_id = call("bills/add", house_id=house, bill=gas_bill(first, last, amount))
    review = call("statements/one", house_id=house, id=bill_id)["stage"]["open"]
    assert sum(cents for _, cents in review["amounts"]) == 200 * amount
    call("bills/close", house_id=house, id=bill_id, seen=review)
