#!/usr/bin/env python3
"""Gives the built server the longest stock list, the slowest search, and a rush for the last rings."""
import subprocess
import time
import urllib.error
from concurrent.futures import ThreadPoolExecutor

from built_server import ADMIN, call, serving


def order(spacing, tolerance):
    """Returns the rings, or None if no stack fits."""
    try:
        return call("bench/order", lens="L-1", spacing=spacing, tolerance=tolerance)["rings"]
    except urllib.error.HTTPError as refusal:
        assert "nothing was reserved" in refusal.read().decode(), refusal
        return None


def check_slowest_search():
    # Every stack of four is near this spacing, but the thicknesses are even, so none is on it.
    started = time.monotonic()
    preview = call("bench/preview", target={"spacing": 39_201, "tolerance": 0})
    assert preview["nearest"][0]["tolerance"] == 1, preview
    assert order(39_201, 0) is None
    assert abs(sum(order(39_201, 5_000)) - 39_201) == 1
    print(f"The slowest preview and two orders took {time.monotonic() - started:.2f} s.")


def check_slowest_rework():
    ticket = call("bench/order", lens="L-2", spacing=39_200, tolerance=0)
    call("parts_room/fill", number=ticket["number"])
    started = time.monotonic()
    asked = {"number": ticket["number"], "damaged": ticket["rings"][:1]}
    preview = call("reworks/preview", target={"spacing": 39_203, "tolerance": 0}, **asked)
    assert preview["nearest"][0]["tolerance"] == 1, preview
    rework = call("reworks/order", steps=1, spacing=39_203, tolerance=1, **asked)
    assert rework["rings"] == preview["nearest"][1], rework
    call("parts_room/swap", number=rework["number"], scrapped=[])
    print(f"The slowest rework's preview, order and swap took {time.monotonic() - started:.2f} s.")


def check_rush():
    # Only four of the thinnest rings make this spacing, and there are enough for ten such stacks.
    with ThreadPoolExecutor(8) as pool:
        stacks = list(pool.map(lambda _: order(4 * 9_602, 0), range(24)))
    assert [stack for stack in stacks if stack] == [[9_602] * 4] * 10, stacks
    assert call("stock/one", thickness=9_602)["free"] == 3


settings = {"ADMIN_EMAIL": ADMIN["email"], "ADMIN_PASSWORD": ADMIN["password"]}
with serving(settings, log=subprocess.DEVNULL):
    for thickness in range(9_602, 10_001, 2):
        call("stock/add", thickness=thickness, rings=43, warn_at=5)
    check_rush()
    check_slowest_search()
    check_slowest_rework()
