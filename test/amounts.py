#!/usr/bin/env python3
"""From 360 pixels up, no amount on any screen is cut off, overlaps another or breaks in its number."""
from pathlib import Path

from chromium import tab_of
from served import add_and_close, ann, call, gas_bill, settle, signed_in_server

MISDRAWN = Path(__file__).with_name("misdrawn.js").read_text()

# These are just on each side of the widths at which the layout changes.
WIDTHS = [360, 390, 480, 576, 577, 768, 769, 895, 896, 1024, 1199, 1200, 1280]

# The page is in the reader's own kind of English. Some have longer signs, or put them last.
READERS = [
    ("usd", "en-AU"), ("eur", "en-DE"), ("gbp", "en-IN"), ("cad", "en-US"), ("aud", "en-CH"), ("nzd", "en-SE"), ("chf", "en-US"),
]
faults = {}


def look(screen):
    for width in WIDTHS:
        tab.resize(width)
        seen = tab.run(MISDRAWN)
        assert seen["count"] > 0, f"There's no amount on {screen}."
        for fault in seen["faults"]:
            faults.setdefault(f"{screen}: {fault}", set()).add(width)


def look_at_dialog(button):
    tab.click(button)
    tab.wait_for("dialog[open] p")
    look(button)
    tab.run("document.querySelector('dialog[open]').requestClose()")


def add_lodger(name, first):
    return call("housemates/add", house_id=house, details={"name": name, "stay": {"first": first}})


def pay(other, side):
    call("transfers/record", house_id=house, other_id=other, side=side, amount=1_000_000, note="")


with signed_in_server(), tab_of(ann) as tab:
    for currency, language in READERS:
        house = call("houses/start", name="Elm Street", currency=currency, first_night="2020-01-01")
        bo, wolfe = add_lodger("Bo", "2020-03-01"), add_lodger("Wolfe" * 12, "2020-04-01")
        was = {"name": "Ann", "stay": {"first": "2020-01-01"}}
        change = {"was": was, "now": was | {"name": "Annie" * 12}}
        call("housemates/update", house_id=house, id=call("houses/one", house_id=house)["my_id"], change=change)
        call("nights/set_guests", house_id=house, guests=9, period={"first": "2020-01-01", "last": "2020-02-29"})

        # Ann's nights in January cost the most that may not wrap, and her one in February the most of all.
        bills = [
            add_and_close(house, "2020-01-01", "2020-01-10", 4_999),
            call("bills/add", house_id=house, bill=gas_bill("2020-02-01", "2020-02-01", 1_000_000)),
            add_and_close(house, "2020-04-01", "2020-04-30", 1_000_000),
            add_and_close(house, "2020-02-02", "2020-02-03", 1_000_000),
        ]
        marked = add_and_close(house, "2020-03-01", "2020-03-01", 1_000_000)
        call("payments/set_paid", house_id=house, bill_id=marked, debtor_id=bo, is_paid=True)
        for _ in range(12):
            pay(bo, "sender")
            pay(wolfe, "receiver")
        call("transfers/undo", house_id=house, id=settle(house, call("balances/cards", house_id=house)[1]))

        tab.set_language(language)
        for bill in bills:
            tab.visit(f"/houses/{house}/bills/{bill}")
            look("a bill")
            if bill == bills[1]:
                look_at_dialog("Close the bill")
                look_at_dialog("Edit")
        tab.visit(f"/houses/{house}")
        look("the bills")
        for button in ["Mark paid: Wolfe", "Settle up with Wolfe", "Cancel"]:
            look_at_dialog(button)
        tab.visit(f"/houses/{house}/history")
        look("the history")

assert not faults, "".join(f"\n{fault} at {sorted(widths)}" for fault, widths in faults.items())
