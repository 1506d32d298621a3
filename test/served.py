"""Starts the built server and calls its exports, for the scripts beside this file."""
import contextlib
import http.cookiejar
import json
import os
import re
import subprocess
import time
import urllib.request
import uuid
from pathlib import Path

URL = os.environ["URL"].rstrip("/")
LOG = Path("server.log")

# Every other change waits for a mutation, and the other requests on its core wait for a query.
MAX_SECONDS = 1
slowest = {}
running = []


def new_browser():
    cookies = urllib.request.HTTPCookieProcessor(http.cookiejar.CookieJar())
    return urllib.request.build_opener(urllib.request.ProxyHandler({}), cookies)


ann = new_browser()


class Refused(Exception):
    pass


def call(export, browser=ann, **arguments):
    headers = {"Content-Type": "application/json", "Idempotency-Key": str(uuid.uuid4())}
    request = urllib.request.Request(f"{URL}/_calls/{export}", json.dumps(arguments).encode(), headers)
    try:
        return json.loads(browser.open(request, timeout=30).read() or "null")
    except urllib.error.HTTPError as refusal:
        raise Refused(f"{export}: {refusal.code} {refusal.read().decode()}") from None


def processor_seconds():
    """The server's own time, where the system says it, since a busy machine doesn't add to that."""
    stat = Path(f"/proc/{running[-1].pid}/stat")
    if not stat.exists():
        return time.monotonic()
    return sum(map(int, stat.read_text().rpartition(")")[2].split()[11:13])) / os.sysconf("SC_CLK_TCK")


def timed(export, **arguments):
    started = processor_seconds()
    try:
        return call(export, **arguments)
    finally:
        seconds = processor_seconds() - started
        slowest[export] = max(seconds, slowest.get(export, 0))
        assert seconds < MAX_SECONDS, f"{export} took {seconds:.2f} seconds"


def wait_for(find):
    for _ in range(300):
        try:
            if found := find():
                return found
        except OSError:
            pass
        time.sleep(0.1)
    raise SystemExit(f"Gave up waiting. The server logged:\n{LOG.read_text()}")


def join(name, browser):
    account = {"name": name, "email": f"{name.lower()}@example.com", "password": "a-long-password"}
    logged = len(LOG.read_text())
    call("account/join", browser, **account, code=None)
    mail = wait_for(lambda: re.search(r"(?<![\w-])\w{4}-\w{4}-\w{4}(?![\w-])", LOG.read_text()[logged:]))
    call("account/join", browser, **account, code=mail[0])


def sign_in(name, browser):
    call("account/sign_in", browser, email=f"{name.lower()}@example.com", password="a-long-password")


def move_in(house, name, stay):
    """Returns the new housemate's browser and id."""
    browser = new_browser()
    join(name, browser)
    place = call("housemates/add", house_id=house, details={"name": name, "stay": stay})
    call("invitations/accept", browser, code=call("housemates/list", house_id=house)[-1]["invitation"])
    return browser, place


@contextlib.contextmanager
def signed_in_server(enter=join):
    with LOG.open("w") as log:
        settings = os.environ | {"SMTP": "log"}
        server = subprocess.Popen([os.environ["PROGRAM"]], env=settings, stdout=log, stderr=log)
    running.append(server)
    try:
        wait_for(lambda: ann.open(f"{URL}/healthz", timeout=5))
        enter("Ann", ann)
        yield
    finally:
        server.terminate()
        server.wait()


def gas_bill(first, last, amount=100):
    period = {"first": first, "last": last}
    return {"utility": "gas", "period": period, "fixed": amount, "usage": amount, "note": ""}


def add_and_close(house, first, last, amount=100):
    bill_id = call("bills/add", house_id=house, bill=gas_bill(first, last, amount))
    review = call("statements/one", house_id=house, id=bill_id)["stage"]["open"]
    assert sum(cents for _, cents in review["amounts"]) == 200 * amount
    call("bills/close", house_id=house, id=bill_id, seen=review)
    return bill_id


def settle(house, card, browser=ann):
    return timed("transfers/settle", browser=browser, house_id=house, other_id=card["other"]["id"], seen=card["terms"])
