#!/usr/bin/env python3
"""Anyone can create an account, so nothing that one can do may hold up the other houses."""
import os
import re
import time
from pathlib import Path

from served import Refused, add_and_close, call, gas_bill, signed_in_server

# Every other change waits for a mutation, and the other requests on its core wait for a query.
MAX_SECONDS = 1
NIGHT = {"first": "2020-01-01", "last": "2020-01-01"}
YEAR = {"first": "2020-01-01", "last": "2020-12-31"}
LONG_AGO = {"first": "2000-01-01", "last": "2000-12-31"}
slowest = {}


def processor_seconds():
    """The server's own time, where the system says it, since a busy machine doesn't add to that."""
    stat = Path(f"/proc/{server.pid}/stat")
    if not stat.exists():
        return time.monotonic()
    return sum(map(int, stat.read_text().rpartition(")")[2].split()[11:13])) / os.sysconf("SC_CLK_TCK")


def timed(export, **arguments):
    started = processor_seconds()
    try:
        return call(export, **arguments)
    finally:
        seconds = processor_seconds() - started
        slowest[export] = max(seconds, slowest.get(export, 0))
        assert seconds < MAX_SECONDS, f"{export} took {seconds:.2f} seconds"


def start_house(housemates, stay, bills, period):
    house = timed("houses/start", name="Mine", currency="usd", first_night="2000-01-01")
    for number in range(housemates):
        call("housemates/add", house_id=house, details={"name": f"Lodger {number}", "stay": stay})
    for _ in range(bills):
        call("bills/add", house_id=house, bill=gas_bill(**period))
    return house


def time_every_export(house):
    def ask(export, **arguments):
        return timed(export, house_id=house, **arguments)

    def change(old, new):
        return {"was": old, "now": new}

    details = {"name": "Bo", "stay": NIGHT}
    bo = ask("housemates/add", details=details)
    ask("housemates/update", id=bo, change=change(details, details | {"stay": YEAR}))
    ask("invitations/renew", id=bo)
    code = ask("housemates/list")[-1]["invitation"]
    timed("invitations/look_at", code=code)
    try:
        timed("invitations/accept", code=code)
    except Refused as refusal:
        assert "already in this house" in str(refusal)

    ask("nights/set_away", is_away=True, period=YEAR)
    ask("nights/set_guests", guests=9, period=YEAR)
    ask("nights/in_month", month="2020-01")

    bill = gas_bill(**NIGHT)
    ask("bills/delete", id=ask("bills/add", bill=bill), seen=bill)
    bill_id = ask("bills/add", bill=bill)
    ask("bills/update", id=bill_id, change=change(bill, gas_bill(**YEAR)))
    ask("statements/list")
    ask("bills/close", id=bill_id, seen=ask("statements/one", id=bill_id)["stage"]["open"])
    ask("payments/outstanding")
    ask("payments/set_paid", bill_id=bill_id, debtor_id=bo, is_paid=True)

    ask("housemates/remove", seen=ask("housemates/list")[-1])
    ask("houses/rename", change=change("Mine", "All mine"))
    ask("houses/hand_over", id=ask("houses/one")["my_id"])
    timed("houses/mine")


def house_exports():
    return {
        f"{file.stem}/{name}"
        for file in (Path(__file__).parent.parent / "src").glob("*.stet")
        if file.stem not in ("account", "reset")
        for name in re.findall(r"^export \w+ (\w+)", file.read_text(), re.MULTILINE)
    }


def close_huge_bills():
    house = start_house(400, YEAR, 0, YEAR)
    try:
        for _ in range(50):
            add_and_close(house, **YEAR)
    except Refused as refusal:
        assert "has room for" in str(refusal)
    else:
        raise AssertionError("One account saved 7 million nights of calendars.")


with signed_in_server() as server:
    close_huge_bills()
    time_every_export(start_house(498, LONG_AGO, 1999, NIGHT))
    assert set(slowest) == house_exports(), f"Time these too: {house_exports() - set(slowest)}"
    worst = max(slowest, key=slowest.get)
    print(f"The slowest call was {worst}, at {slowest[worst]:.2f} seconds.")
