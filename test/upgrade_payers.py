#!/usr/bin/env python3
"""Starts the built server on data that was saved before bills had payers.

The release at commit 152150c saved before_payers.tar.gz. In it, Ann has closed a $150 electricity
bill, Bo's share of that is marked as paid, and a $60 gas bill is open. Cy lives there too.
"""
import subprocess
from pathlib import Path

from served import ann, call, new_browser, sign_in, signed_in_server


def owed_to(browser):
    return {card["other"]["name"]: card["cents"] for card in call("balances/cards", browser, house_id=house)}


def payers():
    return {it["bill"]["utility"]: it.get("payer_name") for it in call("statements/list", house_id=house)}


subprocess.run(["tar", "xzf", Path(__file__).with_name("before_payers.tar.gz")], check=True)
with signed_in_server(sign_in):
    bo, cy = new_browser(), new_browser()
    sign_in("Bo", bo)
    sign_in("Cy", cy)
    house = call("houses/mine")[0]["id"]
    assert (owed_to(ann), owed_to(bo), owed_to(cy)) == ({"Cy": 5000}, {}, {"Ann": -5000})
    assert payers() == {"electricity": "Ann", "gas": None}

    call("houses/hand_over", house_id=house, id=call("houses/one", bo, house_id=house)["my_id"])
    [gas] = [it["id"] for it in call("statements/list", house_id=house) if not it["is_closed"]]
    review = call("statements/one", bo, house_id=house, id=gas)["stage"]["open"]
    call("bills/close", bo, house_id=house, id=gas, seen=review)
    assert owed_to(bo) == {"Ann": 2000, "Cy": 2000}
    assert payers() == {"electricity": "Ann", "gas": "Bo"}
