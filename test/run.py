#!/usr/bin/env python3
# Runs the built server on real sockets and files, with the largest city that it allows. Its path is
# in PROGRAM, and a free port in PORT.
import datetime
import http.client
import json
import os
import socket
import subprocess
import time
from concurrent.futures import ThreadPoolExecutor

PORT = int(os.environ["PORT"])
ADMIN = {"name": "admin", "password": "a long password"}


def start():
    """Starts the server, and waits until it's listening."""
    settings = {"ADMIN_NAME": ADMIN["name"], "ADMIN_PASSWORD": ADMIN["password"]}
    with open("server.log", "a") as log:
        server = subprocess.Popen([os.environ["PROGRAM"]], env=os.environ | settings, stderr=log)
    while server.poll() is None:
        try:
            socket.create_connection(("127.0.0.1", PORT)).close()
            return server
        except ConnectionRefusedError:
            time.sleep(0.05)
    raise AssertionError("the server didn't start")


def call(token, method, path, body=None, status=200, key=None):
    """Returns the JSON of a reply, which has to have this status."""
    headers = {"Content-Type": "application/json"}
    if token:
        headers["Authorization"] = f"Bearer {token}"
    if key:
        headers["Idempotency-Key"] = key
    connection = http.client.HTTPConnection("127.0.0.1", PORT, timeout=60)
    connection.request(method, path, None if body is None else json.dumps(body), headers)
    response = connection.getresponse()
    text = response.read()
    connection.close()
    assert response.status == status, (method, path, response.status, text)
    return json.loads(text) if text else None


def add(token, path, body):
    return call(token, "POST", path, body, 201)


def in_parallel(work, items):
    with ThreadPoolExecutor(16) as pool:
        return list(pool.map(work, items))


def timed(label, work):
    began = time.monotonic()
    result = work()
    print(f"{label}: {(time.monotonic() - began) * 1000:.0f} ms")
    return result


def build_city(control):
    """Returns a filling point that serves 1,000 neighborhoods, and their 10,000 tanks."""
    wards = in_parallel(lambda n: add(control, "/neighborhoods", {"name": f"Ward {n}"})["id"], range(1000))
    call(control, "POST", "/neighborhoods", {"name": "One too many"}, 409)

    def tank(n):
        return {
            "name": f"{n:080}",
            "address": "a" * 200,
            "neighborhood": wards[n % 1000],
            "capacity": 1_000_000,
            "people": 100_000 - n,
            "level": n * 100,
        }

    tanks = in_parallel(lambda n: add(control, "/tanks", tank(n))["id"], range(10_000))
    call(control, "POST", "/tanks", tank(10_000), 409)
    return add(control, "/filling-points", {"name": "Dam", "neighborhoods": wards})["id"], tanks


def join(name):
    return call(None, "POST", "/join", {"name": name, "password": "a long password"})


def hire(control, name, contractor=None):
    driver = join(name)
    truck = {"name": name, "size": "large", "capacity": 60_000, "driver": driver["id"], "contractor": contractor}
    add(control, "/trucks", truck)
    return driver["token"]


def busy_tank(control, steward, tanks):
    """Sends the first of a ward's tanks one load and then 2,000 more, which is a week of a truck
    every five minutes. Its steward then denies the earliest, and corrects a mistyped level."""
    for other in tanks[1:]:
        call(control, "PATCH", f"/tanks/{other}", {"in_service": False})
    path = f"/tanks/{tanks[0]}"
    before = call(control, "PATCH", path, {"daily_use": 1})
    call(control, "PUT", f"{path}/stewards/{steward}", status=204)
    point = add(control, "/filling-points", {"name": "Hydrant", "neighborhoods": [before["neighborhood"]]})

    def deliver(driver):
        stop = add(driver, "/rounds", {"filling_point": point["id"], "load": 100})["stops"][0]["id"]
        call(driver, "POST", f"/stops/{stop}/delivery", {"liters": 100})
        return stop

    earliest = deliver(hire(control, "cheat"))
    drivers = [hire(control, f"shuttle{n}") for n in range(20)]
    in_parallel(lambda driver: [deliver(driver) for _ in range(100)], drivers)
    call(control, "POST", f"/stops/{earliest}/confirmation", {"liters": 0})
    assert call(control, "GET", path)["level"] == before["level"] + 200_000

    for level in [30_000, 300_000]:
        reported = call(control, "POST", f"{path}/level", {"level": level})
    assert (reported["level"], reported["daily_use"]) == (300_000, 1)


def skip_all_day(driver, point):
    """Skips every stop of a day's 100 rounds, which all have to be at different tanks."""
    skipped = []
    for _ in range(100):
        for stop in add(driver, "/rounds", {"filling_point": point})["stops"]:
            call(driver, "POST", f"/stops/{stop['id']}/delivery", {"liters": 0})
            skipped.append(stop["tank"])
    assert len(set(skipped)) == len(skipped) == 400


def read_all(token, path):
    items, cursor = [], ""
    while cursor is not None:
        page = call(token, "GET", f"{path}?limit=200&from={cursor}")
        items, cursor = items + page["items"], page["next"]
    return items


def earn(control, steward, contractor, tanks):
    """Returns 12,000 of a contractor's stops, which 30 drivers make in 100 rounds each."""
    wards = {call(control, "GET", f"/tanks/{tank}")["neighborhood"] for tank in tanks}
    point = add(control, "/filling-points", {"name": "Reservoir", "neighborhoods": list(wards)})["id"]
    in_parallel(lambda tank: call(control, "PUT", f"/tanks/{tank}/stewards/{steward}", status=204), tanks)

    def drive(driver):
        return [
            call(control, "POST", f"/stops/{stop['id']}/confirmation", {"liters": stop["planned"]})
            for _ in range(100)
            for stop in add(driver, "/rounds", {"filling_point": point, "load": 4000})["stops"]
        ]

    drivers = [hire(control, f"hired{n}", contractor) for n in range(30)]
    return sorted(sum(in_parallel(drive, drivers), []), key=lambda stop: stop["id"])


def refuse_own_pay(control, driver, contractor, statement):
    """Puts one of a statement's drivers in the control room, where they may not touch their pay."""
    person = call(None, "POST", "/login", {"name": driver, "password": "a long password"})
    call(control, "PATCH", f"/people/{person['id']}", {"is_control": True})
    call(person["token"], "PATCH", contractor, {"rate": 1_000_000, "since": "2000-01-01"}, 403)
    call(person["token"], "POST", f"/statements/{statement['id']}/void", status=403)


def bill(control, steward, tanks):
    """Returns a paid statement of 12,000 lines, for one of 2,000 contractors."""
    rate = 999_999
    contractors = in_parallel(lambda n: add(control, "/contractors", {"name": f"{n:080}", "rate": rate}), range(2000))
    call(control, "POST", "/contractors", {"name": "One too many", "rate": rate}, 409)
    assert len(read_all(control, "/contractors")) == 2000

    path = f"/contractors/{contractors[0]['id']}"
    stops = timed("12,000 stops", lambda: earn(control, steward, contractors[0]["id"], tanks))
    owed = [(stop["id"], stop["credited"], (stop["credited"] * rate + 500) // 1000) for stop in stops]
    totals = {"liters": sum(line[1] for line in owed), "cents": sum(line[2] for line in owed), "line_count": 12_000}
    for _ in range(3):
        assert timed("unbilled", lambda: call(control, "GET", f"{path}/unbilled")) == totals | {"held": 0}
        slip = timed("issuing", lambda: add(control, f"{path}/statements", None))
        timed("voiding", lambda: call(control, "POST", f"/statements/{slip['id']}/void"))

    statement = add(control, f"{path}/statements", {})
    assert statement["number"] == 4 and totals.items() <= statement.items()
    lines = timed("its lines", lambda: read_all(control, f"/statements/{statement['id']}/lines"))
    assert [(line["stop"], line["liters"], line["cents"]) for line in lines] == owed
    timed("refusing a driver", lambda: refuse_own_pay(control, "hired29", path, statement))

    clerk = join("clerk")
    call(control, "PATCH", f"/people/{clerk['id']}", {"is_control": True})
    payment = f"/statements/{statement['id']}/payment"
    return timed("paying", lambda: call(clerk["token"], "POST", payment, {"reference": "é" * 80}))


def backdate(control, paid):
    """Changes the rate of a paid statement's 12,000 stops, and bills the difference."""
    path = f"/contractors/{paid['contractor']}"
    lines = read_all(control, f"/statements/{paid['id']}/lines")
    for rate in [1, 1_000_000, 8550]:
        timed("backdating", lambda: call(control, "PATCH", path, {"rate": rate, "since": "2000-01-01"}))

    statement = add(control, f"{path}/statements", {})
    owed = [line | {"liters": 0, "rate": rate, "cents": (line["liters"] * rate + 500) // 1000 - line["cents"]} for line in lines]
    assert read_all(control, f"/statements/{statement['id']}/lines") == owed
    assert read_all(control, f"/statements/{paid['id']}/lines") == lines


def rule_out(control, paid):
    """Takes back the last of a paid statement's stops, which its driver never reported."""
    line = read_all(control, f"/statements/{paid['id']}/lines")[-1]
    clerk = call(None, "POST", "/login", {"name": "clerk", "password": "a long password"})
    call(clerk["token"], "POST", f"/stops/{line['stop']}/ruling", {"liters": 0, "note": "é" * 500})
    assert add(control, f"/contractors/{paid['contractor']}/statements", {})["liters"] == -line["liters"]


server = start()
try:
    admin = call(None, "POST", "/login", ADMIN)
    control = admin["token"]
    dam, tanks = timed("building the city", lambda: build_city(control))
    drivers = [hire(control, f"driver{n}") for n in range(16)]

    def ask(driver):
        return add(driver, "/rounds", {"filling_point": dam})

    rounds = timed("16 rounds at once", lambda: in_parallel(ask, drivers))
    assert all(round["planned"] == 60_000 for round in rounds)
    stop = rounds[0]["stops"][0]
    call(control, "PUT", f"/tanks/{stop['tank']}/stewards/{admin['id']}", status=204)
    call(control, "POST", f"/stops/{stop['id']}/confirmation", {"liters": stop["planned"], "note": "é" * 500})
    timed("a day of skips", lambda: skip_all_day(hire(control, "lost"), dam))
    timed("a busy tank", lambda: busy_tank(control, admin["id"], tanks[999::1000]))

    # This reply lists all 1,000 neighborhoods, so it's the longest that a key has to keep.
    rename = (control, "PATCH", f"/filling-points/{dam}", {"name": "é" * 80})
    renamed = call(*rename, key="rename")
    call(control, "PATCH", f"/filling-points/{dam}", {"name": "Dam", "is_open": False})

    server.kill()
    server.wait()
    server = timed("restarting", start)
    assert call(drivers[0], "GET", "/me")["credited"] == stop["planned"]
    assert call(*rename, key="rename") == renamed

    driest = timed("running dry", lambda: call(control, "GET", "/boards/running-dry?limit=200"))["items"]
    assert len(driest) == 200 and driest == sorted(driest, key=lambda tank: tank["dry_at"])

    today = datetime.date.today()
    year = f"first={today - datetime.timedelta(363)}&last={today + datetime.timedelta(2)}"
    wards = timed("a year's supply", lambda: call(control, "GET", f"/boards/neighborhoods?{year}"))["items"]
    assert len(wards) == 1000 and sum(ward["liters"] for ward in wards) == stop["planned"]
    timed("filling points", lambda: call(control, "GET", "/filling-points?limit=200"))

    paid = bill(control, admin["id"], [tank for n, tank in enumerate(tanks) if 100 <= n % 1000 < 140])
    backdate(control, paid)
    rule_out(control, paid)
    server.kill()
    server.wait()
    server = timed("restarting", start)
    assert call(control, "GET", f"/statements/{paid['id']}") == paid
    call(control, "POST", f"/contractors/{paid['contractor']}/statements", {}, 409)

    server.terminate()
    assert server.wait(20) == 0
finally:
    server.kill()
