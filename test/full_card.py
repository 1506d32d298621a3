#!/usr/bin/env python3
"""Two housemates use up their room for payments and settlements, on one card with the most bills."""
from served import Refused, add_and_close, ann, call, move_in, settle, signed_in_server, slowest, timed

MILLION = 100_000_000


def pay(browser, other_id, send=call):
    payment = {"side": "sender", "amount": 1_000_000, "note": "\N{MONEY BAG}" * 200}
    return send("transfers/record", browser=browser, house_id=house, other_id=other_id, **payment)


def has_no_room(save):
    try:
        save()
    except Refused as refusal:
        return "has room for" in str(refusal)
    return False


with signed_in_server():
    house = call("houses/start", name="Mine", currency="usd", first_night="2020-01-01")
    ann_id = call("houses/one", house_id=house)["my_id"]
    bo, bo_id = move_in(house, "Bo", {"first": "2020-01-01"})
    for _ in range(2_000):
        add_and_close(house, "2020-01-01", "2020-01-31")

    for _ in range(10_000):
        last = pay(bo, ann_id)
    timed("transfers/cancel", browser=bo, house_id=house, id=last)
    assert has_no_room(lambda: pay(bo, ann_id))

    # That stops nobody else. Ann leaves herself the room to settle up once.
    for _ in range(8_950):
        pay(ann, bo_id)
    [card] = timed("balances/cards", house_id=house)
    assert len(card["lines"]) == 20_949 and card["cents"] == 2_000 * 10_000 - 1_049 * MILLION
    assert has_no_room(lambda: settle(house, call("balances/cards", bo, house_id=house)[0], bo))
    settlement = settle(house, card)
    assert timed("balances/cards", browser=bo, house_id=house) == []

    timed("transfers/undo", browser=bo, house_id=house, id=settlement)
    assert has_no_room(lambda: settle(house, card))
    [entry] = timed("history/page", browser=bo, house_id=house, before=None)["entries"]
    assert len(entry["covered"]["settlement"]) == 20_949 and entry["reversed"]["name"] == "Bo"

    call("housemates/remove", house_id=house, seen=call("housemates/list", house_id=house)[-1])
    timed("houses/mine", browser=bo)
    pay(ann, bo_id, timed)
    assert timed("transfers/removed_partners", house_id=house) == [{"id": bo_id, "name": "Bo"}]
    worst = max(slowest, key=slowest.get)
    print(f"The slowest call was {worst}, at {slowest[worst]:.2f} seconds.")
