#!/usr/bin/env python3
"""Anyone can create an account, so nothing that one can do may fill the server or hold it up."""
import re
from pathlib import Path

from served import Refused, add_and_close, call, gas_bill, move_in, settle, signed_in_server, slowest, timed

NIGHT = {"first": "2020-01-01", "last": "2020-01-01"}
YEAR = {"first": "2020-01-01", "last": "2020-12-31"}
LONG_AGO = {"first": "2000-01-01", "last": "2000-12-31"}
unlimited = []


def start_house(housemates, stay, bills, period):
    house = timed("houses/start", name="Mine", currency="usd", first_night="2000-01-01")
    for number in range(housemates):
        call("housemates/add", house_id=house, details={"name": f"Lodger {number}", "stay": stay})
    for _ in range(bills):
        call("bills/add", house_id=house, bill=gas_bill(**period))
    return house


def time_every_export(house):
    def ask(export, **arguments):
        return timed(export, house_id=house, **arguments)

    def change(old, new):
        return {"was": old, "now": new}

    details = {"name": "Bo", "stay": NIGHT}
    bo = ask("housemates/add", details=details)
    ask("housemates/update", id=bo, change=change(details, details | {"stay": YEAR}))
    ask("invitations/renew", id=bo)
    code = ask("housemates/list")[-1]["invitation"]
    timed("invitations/look_at", code=code)
    try:
        timed("invitations/accept", code=code)
    except Refused as refusal:
        assert "already in this house" in str(refusal)

    ask("nights/set_away", is_away=True, period=YEAR)
    ask("nights/set_guests", guests=9, period=YEAR)
    ask("nights/in_month", month="2020-01")

    bill = gas_bill(**NIGHT)
    ask("bills/delete", id=ask("bills/add", bill=bill), seen=bill)
    bill_id = ask("bills/add", bill=bill)
    ask("bills/update", id=bill_id, change=change(bill, gas_bill(**YEAR)))
    ask("statements/list")
    ask("bills/close", id=bill_id, seen=ask("statements/one", id=bill_id)["stage"]["open"])
    ask("balances/cards")
    ask("bills/suggested_payers")
    ask("payments/set_paid", bill_id=bill_id, debtor_id=bo, is_paid=True)
    ask("transfers/cancel", id=ask("transfers/record", other_id=bo, side="sender", amount=1, note=""))
    ask("transfers/record", other_id=bo, side="sender", amount=1, note="")
    ask("transfers/undo", id=settle(house, ask("balances/cards")[0]))
    ask("history/page", before=None)
    ask("transfers/removed_partners")

    ask("housemates/remove", seen=ask("housemates/list")[-1])
    ask("houses/rename", change=change("Mine", "All mine"))
    ask("houses/hand_over", id=ask("houses/one")["my_id"])
    timed("houses/mine")


def house_exports():
    return {
        f"{file.stem}/{name}"
        for file in (Path(__file__).parent.parent / "src").glob("*.stet")
        if file.stem not in ("account", "reset")
        for name in re.findall(r"^export \w+ (\w+)", file.read_text(), re.MULTILINE)
    }


def fill(what, at_most, save):
    """Calls `save` with 0, 1, 2 and so on, and checks that the room runs out in time."""
    for number in range(at_most + 1):
        try:
            save(number)
        except Refused as refusal:
            assert "has room for" in str(refusal), refusal
            return
    unlimited.append(what)


def fill_in_every_way():
    def add_lodger(number, stay=LONG_AGO):
        call("housemates/add", house_id=house, details={"name": f"Extra {number}", "stay": stay})

    def add_bill(period):
        call("bills/add", house_id=house, bill=gas_bill(**period))

    def lengthen_stay(number):
        was = people[number + 1]["details"]
        change = {"was": was, "now": was | {"stay": YEAR}}
        call("housemates/update", house_id=house, id=people[number + 1]["id"], change=change)

    def lengthen_bill(number):
        change = {"was": gas_bill(**NIGHT), "now": gas_bill(**YEAR)}
        call("bills/update", house_id=house, id=bills[number]["id"], change=change)

    def year(number):
        return {"first": f"{2030 + number}-01-01", "last": f"{2030 + number}-12-31"}

    # The most housemates and bills.
    house = start_house(498, LONG_AGO, 1999, NIGHT)
    time_every_export(house)
    fill("housemates", 1, add_lodger)
    fill("bills", 0, lambda _: add_bill(NIGHT))

    # The most shares.
    house = start_house(98, YEAR, 288, NIGHT)
    time_every_export(house)
    bills = call("statements/list", house_id=house)
    fill("longer bills", 1, lengthen_bill)

    # The most nights on the bills' calendars.
    house = start_house(48, YEAR, 49, YEAR)
    time_every_export(house)
    fill("open bills", 1, lambda _: add_bill(YEAR))
    fill("more sharers", 0, lambda number: add_lodger(number, YEAR))

    house = start_house(30, LONG_AGO, 100, YEAR)
    people = call("housemates/list", house_id=house)
    fill("longer stays", 24, lengthen_stay)

    house = start_house(400, YEAR, 0, YEAR)
    fill("closed bills", 6, lambda _: add_and_close(house, **YEAR))
    fill("nights away", 55, lambda n: call("nights/set_away", house_id=house, is_away=True, period=year(n)))
    fill("guests", 0, lambda _: call("nights/set_guests", house_id=house, guests=1, period=year(60)))
    fill("houses", 4, lambda _: start_house(0, YEAR, 0, YEAR))


def time_a_comparison(house):
    """All of a full house's other bills come before this one, and Cy shares none of them."""
    later = {"first": "2021-01-01", "last": "2021-01-31"}
    cy, _ = move_in(house, "Cy", later)
    last_entered = max(it["id"] for it in call("statements/list", house_id=house))
    bill = gas_bill(**later, amount=200)
    bill_id = call("bills/add", house_id=house, bill=bill)
    comparison = timed("statements/one", house_id=house, id=bill_id)["comparison"]
    assert (comparison["earlier_id"], comparison["percent"]) == (last_entered, 100)
    assert timed("statements/one", browser=cy, house_id=house, id=bill_id).get("comparison") is None
    call("bills/delete", house_id=house, id=bill_id, seen=bill)


def time_a_removed_housemate():
    """Bo only shares a full house's newest bill, so all the others are read to find it."""
    house = start_house(14, YEAR, 0, YEAR)
    for _ in range(1999):
        add_and_close(house, "2020-01-01", "2020-01-31")
    time_a_comparison(house)
    bo, _ = move_in(house, "Bo", LONG_AGO)
    add_and_close(house, "2000-01-01", "2000-01-31")
    call("housemates/remove", house_id=house, seen=call("housemates/list", house_id=house)[-1])

    assert [listed["is_removed"] for listed in timed("houses/mine", browser=bo)] == [True]
    timed("houses/one", browser=bo, house_id=house)
    [bill] = timed("statements/list", browser=bo, house_id=house)
    timed("statements/one", browser=bo, house_id=house, id=bill["id"])
    assert [card["cents"] for card in timed("balances/cards", browser=bo, house_id=house)] == [-10_000]
    timed("balances/cards", house_id=house)


with signed_in_server():
    time_a_removed_housemate()
    fill_in_every_way()
    assert not unlimited, f"The room didn't run out for: {', '.join(unlimited)}"
    assert set(slowest) == house_exports(), f"Time these too: {house_exports() - set(slowest)}"
    worst = max(slowest, key=slowest.get)
    print(f"The slowest call was {worst}, at {slowest[worst]:.2f} seconds.")
