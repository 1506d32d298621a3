#!/usr/bin/env python3
"""Marks every share of a full house as paid, and times the history that has them all."""
from served import add_and_close, call, signed_in_server, slowest, timed

with signed_in_server():
    house = call("houses/start", name="Hostel", currency="usd", first_night="2020-01-01")
    lodgers = [
        call("housemates/add", house_id=house, details={"name": f"Lodger {number}", "stay": {"first": "2020-01-01"}})
        for number in range(499)
    ]
    for _ in range(60):
        add_and_close(house, "2020-01-01", "2020-01-01")
    shares = [(bill["id"], lodger) for bill in call("statements/list", house_id=house) for lodger in lodgers]
    for bill, lodger in shares:
        call("payments/set_paid", house_id=house, bill_id=bill, debtor_id=lodger, is_paid=True)

    newest = timed("history/page", house_id=house, before=None)
    older = timed("history/page", house_id=house, before=newest["next"])
    listed = [entry["covered"]["mark"]["debt"]["source"]["share"] for entry in newest["entries"] + older["entries"]]
    assert listed == [list(share) for share in reversed(shares[-50:])]
    print(f"A page of {len(shares):,} marks took {slowest['history/page']:.2f} seconds.")
