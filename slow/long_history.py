#!/usr/bin/env python3
"""Gives the built server 600,000 orders, asks for each of a keeper's screens, counts a bin short,
reworks an order and asks for the lens notice.

It takes about a minute. Run it from the project's top: stet build && slow/long_history.py
"""
import http.client
import json
import os
import subprocess
import tempfile
import time
from multiprocessing import Pool

PROGRAM = os.environ.get("PROGRAM", "tmp/main")
PORT = os.environ.get("PORT", "18080")
ADMIN = {"email": "admin@example.com", "password": "a-long-password"}
ORDERS, CANCELED, WORKERS = 600_000, 145_000, 16
LONGEST_LENS = "𠮷" * 60


class Client:
    def __init__(self, cookie=""):
        self.cookie = cookie
        self.connection = http.client.HTTPConnection("127.0.0.1", int(PORT), timeout=60)

    def post(self, export, **arguments):
        headers = {"Content-Type": "application/json", "Origin": f"http://127.0.0.1:{PORT}"}
        self.connection.request(
            "POST", f"/_calls/{export}", json.dumps(arguments), headers | {"Cookie": self.cookie}
        )
        reply = self.connection.getresponse()
        self.cookie = reply.getheader("set-cookie", self.cookie).split(";")[0]
        return reply.status, json.loads(reply.read() or "null")

    def call(self, export, **arguments):
        status, body = self.post(export, **arguments)
        assert status == 200, (export, status, body)
        return body


def sign_in():
    for _ in range(300):
        try:
            client = Client()
            client.call("account/sign_in", **ADMIN)
            return client.cookie
        except OSError:
            time.sleep(0.1)
    raise SystemExit("The server didn't start.")


def place_orders(cookie):
    client = Client(cookie)
    for _ in range(ORDERS // WORKERS):
        client.call("bench/order", lens=LONGEST_LENS, spacing=50, tolerance=0)


def query(**fields):
    return {"query": {"search": "", "filter": "", "sort": "", "page": 1, "page_size": 25} | fields}


# Each export, its arguments, and where its reply has the number of orders.
SCREENS = [
    ("order_list/page", query(), lambda page: page["total"]),
    ("order_list/page", query(search="𠮷 admin"), lambda page: page["total"]),
    ("order_list/page", query(filter="status:waiting", sort="target.spacing"), lambda page: page["total"]),
    ("parts_room/to_fill", {}, lambda queue: queue["size"]),
    ("parts_room/holding", {"thickness": 50}, lambda queue: queue["size"]),
    ("parts_room/backlog", {}, lambda count: count),
    ("lens_notice/stacks", {"lens": LONGEST_LENS}, lambda notice: len(notice["newest"]) + notice["more"]),
    ("stock/shortage", {"thickness": 50, "counted": 0}, lambda shortage: len(shortage["numbers"])),
    ("stock/list", {}, lambda lines: lines[0]["reserved"]),
    ("stock/running_out", {}, lambda lines: lines[0]["reserved"]),
]


def check_screens(keeper):
    failures = []
    for export, arguments, count_in in SCREENS:
        started = time.monotonic()
        status, body = keeper.post(export, **arguments)
        print(f"{export} took {time.monotonic() - started:.2f} s.")
        if status != 200 or count_in(body) != ORDERS:
            failures.append(f"{export} gave {status}: {str(body)[:200]}")
    assert not failures, "\n".join(failures)


def check_short_count(keeper):
    started, counted = time.monotonic(), ORDERS - CANCELED
    numbers = keeper.call("stock/shortage", thickness=50, counted=counted)["numbers"]
    keeper.call("stock/recount", thickness=50, revision=1, counted=counted, confirmed=numbers)
    print(f"A recount that canceled {len(numbers):,} orders took {time.monotonic() - started:.2f} s.")
    assert keeper.call("parts_room/backlog") == counted


def check_rework(keeper):
    keeper.call("parts_room/fill", number=1)
    keeper.call("stock/add", thickness=10, rings=1, warn_at=0)
    started = time.monotonic()
    rework = keeper.call("reworks/order", number=1, steps=1, spacing=60, tolerance=0, damaged=[])
    keeper.call("parts_room/swap", number=rework["number"], scrapped=[])
    assert keeper.call("tickets/one", number=1)["reworked_as"] == ORDERS + 1
    print(f"A rework and its swap took {time.monotonic() - started:.2f} s.")


def check_notice(keeper):
    keeper.call("stock/add", thickness=100, rings=2, warn_at=0)
    pair = [keeper.call("bench/order", lens="L-4471", spacing=100, tolerance=0)["number"] for _ in range(2)]
    last_kept = ORDERS - CANCELED
    cases = [("l-4471", pair[::-1]), ("L-447", []), (LONGEST_LENS, [ORDERS + 1, last_kept, last_kept - 1])]
    for lens, numbers in cases:
        started = time.monotonic()
        notice = keeper.call("lens_notice/stacks", lens=lens)
        seconds = time.monotonic() - started
        print(f"The notice for {len(numbers) + notice['more']:,} orders took {seconds:.4f} s.")
        assert [ticket["number"] for ticket in notice["newest"]] == numbers and seconds < 0.1


def main():
    with tempfile.TemporaryDirectory() as data:
        settings = {"ADMIN_EMAIL": ADMIN["email"], "ADMIN_PASSWORD": ADMIN["password"]}
        settings |= {"DATA": data, "PORT": PORT}
        server = subprocess.Popen([PROGRAM], env=os.environ | settings, stderr=subprocess.DEVNULL)
        try:
            cookie = sign_in()
            Client(cookie).call("stock/add", thickness=50, rings=ORDERS, warn_at=0)
            with Pool(WORKERS) as pool:
                pool.map(place_orders, [cookie] * WORKERS)
            check_screens(Client(cookie))
            check_short_count(Client(cookie))
            check_rework(Client(cookie))
            check_notice(Client(cookie))
        finally:
            server.terminate()
            server.wait()


if __name__ == "__main__":
    main()
