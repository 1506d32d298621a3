#!/usr/bin/env python3
"""Starts the built server on data that was saved before a mark said who made it.

The release at commit a3e6f8e saved old_marks.tar.gz. In it, Ann has closed a $150 electricity
bill, which Bo and Cy share. Cy paid her $1, marked his share as paid, and then paid her $2.
"""
import subprocess
from pathlib import Path

from chromium import tab_of
from served import ann, call, new_browser, sign_in, signed_in_server


def history(browser):
    return call("history/page", browser, house_id=house, before=None)["entries"]


def acts(browser):
    return [(entry["cents"], entry["recorded"].get("name")) for entry in history(browser)]


def check_the_old_mark():
    shares = call("statements/one", bo, house_id=house, id=bill)["shares"]
    assert [share["payment"] for share in shares] == ["not_due", "unpaid", "paid"]
    cards = call("balances/cards", house_id=house)
    assert [(card["other"]["name"], card["cents"]) for card in cards] == [("Bo", 5000), ("Cy", -300)]
    assert acts(ann) == acts(cy) == [(200, "Cy"), (5000, None), (100, "Cy")] and acts(bo) == []
    assert history(ann)[1]["recorded"]["at"].startswith("2027-01-08T16:44:07.60")


def mark(is_paid):
    cy_id = call("houses/one", cy, house_id=house)["my_id"]
    call("payments/set_paid", house_id=house, bill_id=bill, debtor_id=cy_id, is_paid=is_paid)


subprocess.run(["tar", "xzf", Path(__file__).with_name("old_marks.tar.gz")], check=True)
with signed_in_server(sign_in):
    bo, cy = new_browser(), new_browser()
    sign_in("Bo", bo)
    sign_in("Cy", cy)
    house = call("houses/mine")[0]["id"]
    bill = call("statements/list", house_id=house)[0]["id"]
    check_the_old_mark()
    mark(True)
    check_the_old_mark()
    with tab_of(cy) as tab:
        tab.set_language("en-US")
        tab.send("Emulation.setTimezoneOverride", timezoneId="Europe/London")
        tab.visit(f"/houses/{house}/history")
        acts_shown = tab.run("[...document.querySelectorAll('.acts')].map(it => it.textContent)")
        assert acts_shown[1].replace("\u202f", " ") == "Marked Jan 8, 2027, 4:44 PM", acts_shown

    mark(False)
    mark(True)
    assert acts(cy) == [(5000, "Ann"), (200, "Cy"), (100, "Cy")]
