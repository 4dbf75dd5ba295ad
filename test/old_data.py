#!/usr/bin/env python3
"""Starts the built server on data that earlier builds saved, some of which today's rules would refuse.

The build at commit 1cda336 wrote samples/old_data.zip. Order 1's check-in listed 300 µm again, and
order 2 is waiting for a ring of 7 µm, with U+200E as its lens.

The build at commit bad1c1f went on from there to write samples/before_reworks.zip. Order 2 is filled,
and so is order 3, with 300 + 50 + 20 µm.

The build at commit bf72019 went on to write samples/before_notice.zip. Orders 4 to 7 are for lens
L-4471, and are reworked, filled, waiting and canceled. Order 6 has it as " l-4471 ".
"""
import pathlib
import urllib.error
import zipfile

from built_server import call, serving


def counts():
    return [(line["thickness"], line["on_shelf"], line["reserved"]) for line in call("stock/list")]


def check_old_data():
    assert counts() == [(7, 5, 1), (300, 1, 0)], counts()
    assert [ticket["lens"] for ticket in call("bench/recent")] == ["\u200e", "L-1"]

    call("parts_room/fill", number=2)
    call("bench/send_back", number=2, steps=1, complaint="not_needed", note="")
    call("parts_room/check_in", number=2, steps=2, scrapped=[])
    assert call("tickets/one", number=2)["status"] == "returned"
    assert counts() == [(7, 5, 0), (300, 1, 0)], counts()


def check_before_reworks():
    rework = call("reworks/order", number=3, steps=1, spacing=360, tolerance=0, damaged=[])
    assert (rework["number"], rework["rings"]) == (4, [300, 50, 10]), rework
    call("parts_room/swap", number=4, scrapped=[])
    assert [call("tickets/one", number=number)["status"] for number in (3, 4)] == ["reworked", "filled"]
    assert counts() == [(7, 4, 0), (10, 4, 0), (20, 5, 0), (50, 4, 0), (100, 5, 0), (300, 4, 0)], counts()

    assert call("tickets/one", number=2).get("to_rework") is None
    try:
        call("reworks/order", number=2, steps=1, spacing=10, tolerance=0, damaged=[])
        raise SystemExit("An order with an unreadable lens was reworked.")
    except urllib.error.HTTPError as refusal:
        assert "name is no longer allowed" in refusal.read().decode(), refusal
    call("bench/send_back", number=2, steps=1, complaint="not_needed", note="")


def noticed(lens):
    return [(ticket["number"], ticket["status"]) for ticket in call("lens_notice/stacks", lens=lens)["newest"]]


def check_before_notice():
    assert noticed("L-4471") == [(6, "waiting"), (5, "filled")], noticed("L-4471")
    assert (noticed("l-3"), noticed("L-1")) == ([(3, "filled")], [])


SAMPLES = [
    ("old_data", check_old_data),
    ("before_reworks", check_before_reworks),
    ("before_notice", check_before_notice),
]

for sample, check in SAMPLES:
    zipfile.ZipFile(pathlib.Path(__file__).parent / f"samples/{sample}.zip").extractall(sample)
    with serving({"DATA": sample}):
        check()
