#!/usr/bin/env python3
"""Starts the built server on data that today's rules wouldn't have let anyone save.

The build at commit 1cda336 wrote samples/old_data.zip. Order 1's check-in listed 300 µm again, and
order 2 is waiting for a ring of 7 µm, with U+200E as its lens.
"""
import http.cookiejar
import json
import os
import pathlib
import subprocess
import time
import urllib.request
import zipfile

URL = os.environ["URL"]
browser = urllib.request.build_opener(
    urllib.request.ProxyHandler({}), urllib.request.HTTPCookieProcessor(http.cookiejar.CookieJar())
)


def call(export, **arguments):
    headers = {"Content-Type": "application/json", "Origin": URL}
    request = urllib.request.Request(f"{URL}/_calls/{export}", json.dumps(arguments).encode(), headers)
    with browser.open(request, timeout=30) as reply:
        return json.loads(reply.read() or "null")


def wait_until_serving():
    for _ in range(300):
        try:
            return browser.open(f"{URL}/healthz").close()
        except OSError:
            time.sleep(0.1)
    raise SystemExit("The server didn't start.")


def counts():
    return [(line["thickness"], line["on_shelf"], line["reserved"]) for line in call("stock/list")]


zipfile.ZipFile(pathlib.Path(__file__).parent / "samples/old_data.zip").extractall("old_data")
server = subprocess.Popen([os.environ["PROGRAM"]], env=os.environ | {"DATA": "old_data"})
try:
    wait_until_serving()
    call("account/sign_in", email="admin@example.com", password="a-long-password")
    assert counts() == [(7, 5, 1), (300, 1, 0)], counts()
    assert [ticket["lens"] for ticket in call("bench/recent")] == ["\u200e", "L-1"]

    call("parts_room/fill", number=2)
    call("bench/send_back", number=2, steps=1, complaint="not_needed", note="")
    call("parts_room/check_in", number=2, steps=2, scrapped=[])
    assert call("tickets/one", number=2)["status"] == "returned"
    assert counts() == [(7, 5, 0), (300, 1, 0)], counts()
finally:
    server.terminate()
    server.wait()
