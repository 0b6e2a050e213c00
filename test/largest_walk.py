#!/usr/bin/env python3
"""Takes the largest walk there can be through the built server: 400 stamps that go back and forth
between the two ends of the main Caminos. It checks the total, and that no reply is slow. It does
the same with a ride to every other stamp, and removes and puts back all of a walk's stamps. Then it
sends the desk all that one walker may, along a road with a town in every village, and merges the
town where those walks turn."""
import datetime
import json
import os
import subprocess
import time
import timeit
import urllib.error
import urllib.request

EMAIL, PASSWORD = "admin@example.com", "a-long-password"
browser = urllib.request.build_opener(
    urllib.request.ProxyHandler({}), urllib.request.HTTPCookieProcessor()
)


def call(export, **arguments):
    request = urllib.request.Request(
        f"{os.environ['URL']}/_calls/{export}",
        json.dumps(arguments).encode(),
        {"content-type": "application/json"},
    )
    with browser.open(request, timeout=10) as reply:
        return json.load(reply)


def sign_in_when_ready():
    for _ in range(100):
        try:
            return call("account/sign_in", email=EMAIL, password=PASSWORD)
        except urllib.error.URLError:
            time.sleep(0.2)
    raise SystemExit("The server didn't start.")


def add_stamp(walk, town, day, is_by_ride=False):
    date = datetime.date(2020, 1, 1) + datetime.timedelta(days=day)
    call("stamps/add", id=walk, town=town, date=str(date), place="", is_by_ride=is_by_ride)


def send(walk):
    call("credentials/send", seen=call("credentials/sheet", id=walk)["summary"]["version"])


def walk_back_and_forth():
    call("atlas/load_main_caminos")
    towns = {town["name"]: id for id, town in call("atlas/whole")["towns"]}
    ends = [towns["Saint-Jean-Pied-de-Port"], towns["Fisterra"]]
    walk = call("credentials/start", title="Back and forth")
    for day in range(400):
        add_stamp(walk, ends[day % 2], day)
    try:
        add_stamp(walk, ends[0], 400)
        raise SystemExit("A 401st stamp was accepted.")
    except urllib.error.HTTPError as refusal:
        assert "holds 400 stamps" in json.load(refusal)["message"]

    send(walk)
    started = time.monotonic()
    [listed] = call("desk/list", stage="at_desk")
    print(f"The desk listed it in {time.monotonic() - started:.3f} s.")

    # The Francés is 764.5 km without Samos, and it's 86.0 km on to Fisterra.
    assert (listed["distance"], listed["open_days"]) == (850.5, 399), listed
    assert len(call("desk/review", id=walk)["sheet"]["walk"]["days"]) == 400


def ride_back_each_time():
    towns = {town["name"]: id for id, town in call("atlas/whole")["towns"]}
    ends = [towns["Saint-Jean-Pied-de-Port"], towns["Fisterra"]]
    walk = call("credentials/start", title="Walk there, ride back")
    for at in range(400):
        add_stamp(walk, ends[at % 2], at // 2, is_by_ride=at % 2 == 0)

    sheet = call("credentials/sheet", id=walk)
    assert (sheet["summary"]["distance"], sheet["summary"]["open_days"]) == (850.5, 200)
    assert sheet["breaks"] == [{"from": "Fisterra", "to": "Saint-Jean-Pied-de-Port"}] * 199

    call("stamps/mark", id=walk, stamp_id=sheet["stamps"][2]["id"], is_by_ride=False)
    assert len(call("credentials/sheet", id=walk)["breaks"]) == 198


def undo_every_removal():
    walk = call("credentials/start", title="All in one day")
    for at in range(400):
        add_stamp(walk, 1 + at % 2, 0)
    call("stamps/move", id=walk, stamp_id=400, before=1)

    stamps = call("credentials/sheet", id=walk)["stamps"]
    removed = [call("stamps/remove", id=walk, stamp_id=stamp["id"]) for stamp in stamps]
    for stamp in removed[1::2] + removed[-2::-2]:
        call("stamps/put_back", id=walk, stamp=stamp)
    assert call("credentials/sheet", id=walk)["stamps"] == stamps


def fill_the_desk():
    villages = [call("atlas/add_town", town={"name": f"Village {n}"}) for n in range(280)]
    for here, there in zip(villages, villages[1:]):
        call("atlas/add_path", **{"from": here, "to": there, "length": 2.8, "way": ""})

    ends = [villages[0], villages[-1]]
    try:
        while True:
            walk = call("credentials/start", title="Back and forth")
            for day in range(400):
                add_stamp(walk, ends[day % 2], day)
            send(walk)
    except urllib.error.HTTPError as refusal:
        assert refusal.code == 400, refusal
        print("It was stopped by:", json.load(refusal)["message"])

    seconds = min(timeit.repeat(lambda: call("desk/list", stage="at_desk"), number=1, repeat=3))
    assert seconds < 1, f"One walker has made the desk take {seconds:.1f} s to list."
    return ends[1]


def merge_a_hub(hub):
    for n in range(280):
        hamlet = call("atlas/add_town", town={"name": f"Hamlet {n}"})
        call("atlas/add_path", **{"from": hub, "to": hamlet, "length": 1.5, "way": ""})

    kept = call("atlas/add_town", town={"name": "Kept"})
    started = time.monotonic()
    call("merges/merge", seen=call("merges/preview", duplicate=hub, kept=kept))
    print(f"A town with 281 paths was merged in {time.monotonic() - started:.3f} s.")

    listed = call("desk/list", stage="at_desk")[-1]
    assert (listed["distance"], listed["extent"]["to"]) == (781.2, "Kept"), listed
    assert sum(kept in path["ends"] for path in call("atlas/whole")["paths"]) == 281


settings = {**os.environ, "ADMIN_EMAIL": EMAIL, "ADMIN_PASSWORD": PASSWORD}
server = subprocess.Popen([os.environ["PROGRAM"]], env=settings, stderr=subprocess.DEVNULL)
try:
    sign_in_when_ready()
    walk_back_and_forth()
    ride_back_each_time()
    undo_every_removal()
    merge_a_hub(fill_the_desk())
finally:
    server.terminate()
    server.wait()
