#!/usr/bin/env python3
"""Runs the built server with the largest houses that are likely, and the largest bill."""
import calendar
import time

from served import add_and_close, call, gas_bill, signed_in_server


def line_counts(house):
    return [len(card["lines"]) for card in call("balances/cards", house_id=house)]


def check_large_house():
    house = call("houses/start", name="Co-op", currency="usd", first_night="2011-01-01")
    for number in range(19):
        details = {"name": f"Housemate {number}", "stay": {"first": "2011-01-01"}}
        call("housemates/add", house_id=house, details=details)
    for year in range(2011, 2021):
        for month in range(1, 13):
            days = calendar.monthrange(year, month)[1]
            add_and_close(house, f"{year}-{month:02}-01", f"{year}-{month:02}-{days}", 100)
    leap_year = {"first": "2020-01-01", "last": "2020-12-31"}
    call("nights/set_away", house_id=house, is_away=True, period=leap_year)
    add_and_close(house, **leap_year, amount=1_000_000)

    started = time.monotonic()
    bills = call("statements/list", house_id=house)
    print(f"Listed {len(bills)} bills in {time.monotonic() - started:.3f} seconds.")

    # Ann pays $10 of each monthly bill, and a twentieth of the largest one's fixed charge.
    assert [bill["my_share"] for bill in bills] == [1_000] * 120 + [5_000_000]
    assert line_counts(house) == [121] * 19


def check_room_for_a_decade():
    """Thirty people, who all change each year, share seven utilities a month for ten years."""
    house = call("houses/start", name="Students", currency="usd", first_night="2011-01-01")
    for year in range(2011, 2021):
        stay = {"first": f"{year}-01-01", "last": f"{year}-12-31"}
        call("nights/set_away", house_id=house, is_away=True, period=stay)
        for number in range(29):
            call("housemates/add", house_id=house, details={"name": f"{year} {number}", "stay": stay})
        for month in range(1, 13):
            days = calendar.monthrange(year, month)[1]
            for _ in range(7):
                add_and_close(house, f"{year}-{month:02}-01", f"{year}-{month:02}-{days}")
    assert len(call("statements/list", house_id=house)) == 840
    assert line_counts(house) == [84] * 290


def check_handing_over():
    """Handing over makes a new link for each of those who moved out without ever joining."""
    house = call("houses/start", name="Hostel", currency="usd", first_night="2011-01-01")
    for number in range(400):
        details = {"name": f"Lodger {number}", "stay": {"first": "2011-01-01", "last": "2011-01-31"}}
        call("housemates/add", house_id=house, details=details)
    for _ in range(800):
        call("bills/add", house_id=house, bill=gas_bill("2020-01-01", "2020-01-31"))
    call("houses/hand_over", house_id=house, id=call("houses/one", house_id=house)["my_id"])


with signed_in_server():
    check_large_house()
    check_room_for_a_decade()
    check_handing_over()
