#!/usr/bin/env python3
"""Takes the largest walk there can be through the built server: 400 stamps that go back and forth
between the two ends of the main Caminos. It checks the total, and that no reply is slow."""
import datetime
import json
import os
import subprocess
import time
import urllib.error
import urllib.request

EMAIL, PASSWORD = "admin@example.com", "a-long-password"
browser = urllib.request.build_opener(
    urllib.request.ProxyHandler({}), urllib.request.HTTPCookieProcessor()
)


def call(export, **arguments):
    request = urllib.request.Request(
        f"{os.environ['URL']}/_calls/{export}",
        json.dumps(arguments).encode(),
        {"content-type": "application/json"},
    )
    with browser.open(request, timeout=10) as reply:
        return json.load(reply)


def sign_in_when_ready():
    for _ in range(100):
        try:
            return call("account/sign_in", email=EMAIL, password=PASSWORD)
        except urllib.error.URLError:
            time.sleep(0.2)
    raise SystemExit("The server didn't start.")


def walk_back_and_forth():
    call("atlas/load_main_caminos")
    towns = {town["name"]: id for id, town in call("atlas/whole")["towns"]}
    ends = [towns["Saint-Jean-Pied-de-Port"], towns["Fisterra"]]
    walk = call("credentials/start", title="Back and forth")

    def stamp(day):
        date = datetime.date(2020, 1, 1) + datetime.timedelta(days=day)
        call("stamps/add", id=walk, town=ends[day % 2], date=str(date), place="")

    for day in range(400):
        stamp(day)
    try:
        stamp(400)
        raise SystemExit("A 401st stamp was accepted.")
    except urllib.error.HTTPError as refusal:
        assert "holds 400 stamps" in json.load(refusal)["message"]

    call("credentials/send", seen=call("credentials/sheet", id=walk)["summary"]["version"])
    started = time.monotonic()
    [listed] = call("desk/list", stage="at_desk")
    print(f"The desk listed it in {time.monotonic() - started:.3f} s.")

    # The Francés is 764.5 km without Samos, and it's 86.0 km on to Fisterra.
    assert (listed["distance"], listed["open_days"]) == (850.5, 399), listed
    assert len(call("desk/review", id=walk)["sheet"]["walk"]["days"]) == 400


settings = {**os.environ, "ADMIN_EMAIL": EMAIL, "ADMIN_PASSWORD": PASSWORD}
server = subprocess.Popen([os.environ["PROGRAM"]], env=settings, stderr=subprocess.DEVNULL)
try:
    sign_in_when_ready()
    walk_back_and_forth()
finally:
    server.terminate()
    server.wait()
