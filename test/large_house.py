#!/usr/bin/env python3
"""Runs the built server with a house of 20 people, ten years of bills, and the largest bill."""
import calendar
import http.cookiejar
import json
import os
import re
import subprocess
import time
import urllib.request
import uuid
from pathlib import Path

URL = os.environ["URL"].rstrip("/")
LOG = Path("server.log")
browser = urllib.request.build_opener(
    urllib.request.ProxyHandler({}), urllib.request.HTTPCookieProcessor(http.cookiejar.CookieJar())
)


def call(export, **arguments):
    headers = {"Content-Type": "application/json", "Idempotency-Key": str(uuid.uuid4())}
    request = urllib.request.Request(f"{URL}/_calls/{export}", json.dumps(arguments).encode(), headers)
    try:
        return json.loads(browser.open(request, timeout=30).read() or "null")
    except urllib.error.HTTPError as refusal:
        raise SystemExit(f"{export}: {refusal.code} {refusal.read()}")


def wait_for(find):
    for _ in range(300):
        try:
            if found := find():
                return found
        except OSError:
            pass
        time.sleep(0.1)
    raise SystemExit(f"Gave up waiting. The server logged:\n{LOG.read_text()}")


def join():
    account = {"name": "Ann", "email": "ann@example.com", "password": "a-long-password"}
    call("account/join", **account, code=None)
    mail = wait_for(lambda: re.search(r"\b\w{4}-\w{4}-\w{4}\b", LOG.read_text()))
    call("account/join", **account, code=mail[0])


def add_and_close(house, first, last, amount):
    period = {"first": first, "last": last}
    bill = {"utility": "gas", "period": period, "fixed": amount, "usage": amount, "note": ""}
    bill_id = call("bills/add", house_id=house, bill=bill)
    review = call("statements/one", house_id=house, id=bill_id)["stage"]["open"]
    assert sum(cents for _, cents in review["amounts"]) == 200 * amount
    call("bills/close", house_id=house, id=bill_id, seen=review)


def check_large_house():
    house = call("houses/start", name="Co-op", currency="usd", first_night="2011-01-01")
    for number in range(19):
        details = {"name": f"Housemate {number}", "stay": {"first": "2011-01-01"}}
        call("housemates/add", house_id=house, details=details)
    for year in range(2011, 2021):
        for month in range(1, 13):
            days = calendar.monthrange(year, month)[1]
            add_and_close(house, f"{year}-{month:02}-01", f"{year}-{month:02}-{days}", 100)
    leap_year = {"first": "2020-01-01", "last": "2020-12-31"}
    call("nights/set_away", house_id=house, is_away=True, period=leap_year)
    add_and_close(house, **leap_year, amount=1_000_000)

    started = time.monotonic()
    bills = call("statements/list", house_id=house)
    print(f"Listed {len(bills)} bills in {time.monotonic() - started:.3f} seconds.")

    # Ann pays $10 of each monthly bill, and a twentieth of the largest one's fixed charge.
    assert [bill["my_share"] for bill in bills] == [1_000] * 120 + [5_000_000]
    assert len(call("payments/outstanding", house_id=house)) == 121 * 19


with LOG.open("w") as log:
    settings = os.environ | {"SMTP": "log"}
    server = subprocess.Popen([os.environ["PROGRAM"]], env=settings, stdout=log, stderr=log)
try:
    wait_for(lambda: browser.open(f"{URL}/healthz", timeout=5))
    join()
    check_large_house()
finally:
    server.terminate()
    server.wait()
