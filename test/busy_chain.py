#!/usr/bin/env python3
"""Two copies of the built server share a database, while many clients declare at once. Every
quantity is the largest that's allowed, and the reports have to come out exact."""
import http.client
import json
import os
import subprocess
import time
from concurrent.futures import ThreadPoolExecutor

ADMIN = "a-token-that-only-this-script-uses"
PORTS = [int(os.environ["PORT"]), int(os.environ["PORT"]) + 1]
LOTS = 300
GRAMS = 100_000_000_000
GARMENTS = 10_000_000


def call(token, method, path, body=None, copy=0):
    connection = http.client.HTTPConnection("127.0.0.1", PORTS[copy], timeout=60)
    headers = {"authorization": f"Bearer {token}", "content-type": "application/json"}
    connection.request(method, path, None if body is None else json.dumps(body), headers)
    reply = connection.getresponse()
    text = reply.read()
    connection.close()
    assert reply.status in (200, 201), (method, path, reply.status, text)
    return json.loads(text)


def wait_until_up(copy):
    for _ in range(300):
        try:
            return call(ADMIN, "GET", "/sites", copy=copy)
        except ConnectionError:
            time.sleep(0.1)
    raise SystemExit("the server didn't start")


def add_party(kind):
    site = call(ADMIN, "POST", "/sites", {"name": kind, "kind": kind})["id"]
    account = call(ADMIN, "POST", "/accounts", {"name": kind, "role": "site", "site_id": site})
    return site, call(ADMIN, "POST", f"/accounts/{account['id']}/token")["token"]


def day(number):
    return f"2020-01-{number:02}T00:00:00Z"


def declarations(chain):
    """Each shipment goes to one copy of the server, just as its receipt goes to the other."""
    for lot in range(LOTS):
        for step, (sender, receiver) in enumerate(zip(chain, chain[1:])):
            goods = {"reference": f"{lot:0100}", "grams": GRAMS, "certified_percent": 100,
                     "garments": GARMENTS if receiver == chain[-1] else 0}
            shipment = {"receiver_id": receiver[0], "shipped_at": day(2 + step), "loss_percent": 0}
            receipt = {"sender_id": sender[0], "received_at": day(3 + step)}
            yield sender[1], "POST", "/shipments", goods | shipment, 0
            yield receiver[1], "POST", "/receipts", goods | receipt, 1


def check():
    chain = [add_party(kind) for kind in ("spinner", "mill", "sewing", "buyer")]
    for lot in range(LOTS):
        certificate = call(ADMIN, "POST", "/certificates", {
            "number": f"TC-{lot}", "site_id": chain[0][0], "grams": GRAMS, "available_at": day(1)})

    with ThreadPoolExecutor(16) as pool:
        replies = list(pool.map(lambda request: call(*request), declarations(chain)))
    assert sum(reply["status"] == "confirmed" for reply in replies) == 3 * LOTS

    balances = call(ADMIN, "GET", "/balances")["items"]
    assert [site["balance_grams"] for site in balances] == [0, 0, 0, LOTS * GRAMS], balances
    assert balances[2]["supported_garments"] == LOTS * GARMENTS, balances
    assert call(ADMIN, "GET", "/shortfalls")["items"] == []
    ledger = f"/sites/{chain[1][0]}/ledger"
    lines = call(ADMIN, "GET", f"{ledger}?limit=10000")["items"]
    assert len(lines) == 2 * LOTS

    # One copy goes on from the other's page.
    first = call(ADMIN, "GET", f"{ledger}?limit=7")
    rest = call(ADMIN, "GET", f"{ledger}?after={first['next']}", copy=1)
    assert first["items"] + rest["items"] == lines and "next" not in rest

    path = f"/certificates/{certificate['id']}"
    call(ADMIN, "POST", f"{path}/withdrawal", {"reason": "é" * 1000})
    assert call(ADMIN, "GET", f"{path}/impact", copy=1)["garments_losing_support"] == GARMENTS
    short = call(ADMIN, "GET", "/shortfalls", copy=1)["items"]
    assert ["first_own" in site for site in short] == [True, False, False], short


with open("server.log", "w") as log:
    servers = [
        subprocess.Popen([os.environ["PROGRAM"]], stderr=log,
                         env=os.environ | {"PORT": str(port), "ADMIN_TOKEN": ADMIN})
        for port in PORTS]
    try:
        for copy in range(len(PORTS)):
            wait_until_up(copy)
        check()
    finally:
        for server in servers:
            server.terminate()
            server.wait()
