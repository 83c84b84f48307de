#!/usr/bin/env python3
# Gives the built server a far busier week than a real river has, with as many reports as one person
# may send at once, and checks that a visitor's first screen is still right, and quick.
import json
import os
import subprocess
import time
import urllib.error
import urllib.request
from datetime import datetime, timedelta, timezone

POINTS = 60
HOURS_AGO = [*range(1, 135), *range(135, 167, 2)]  # 150 of them

url = os.environ["URL"]
browser = urllib.request.build_opener(urllib.request.HTTPCookieProcessor())


def call(name, **arguments):
    headers = {"content-type": "application/json", "origin": url}
    request = urllib.request.Request(f"{url}/_calls/{name}", json.dumps(arguments).encode(), headers)
    return json.loads(browser.open(request, timeout=30).read() or "null")


def wait_for_server():
    for _ in range(300):
        try:
            return browser.open(f"{url}/healthz", timeout=30)
        except OSError:
            time.sleep(0.1)
    raise SystemExit("the server didn't start")


def report_a_week():
    call("account/sign_in", email="admin@example.com", password="a-long-password")
    admin_id = call("people/list")[0]["id"]
    now = datetime.now(timezone.utc)
    for number in range(POINTS):
        point_id = call("points/add", point={"name": f"Village {number}", "mile": number * 20})
        call("assignments/add", point_id=point_id, observer_id=admin_id)
        for hours in HOURS_AGO:
            call("reports/send", report={
                "point_id": point_id,
                "ice": "moving",
                "water": ["steady", "rising", "falling"][(number + hours) % 3],
                "seen_at": (now - timedelta(hours=hours, minutes=number)).isoformat(),
            })
        check_next_is_refused(point_id)


def check_next_is_refused(point_id):
    try:
        call("reports/send", report={"point_id": point_id, "ice": "moving", "water": "steady"})
    except urllib.error.HTTPError as error:
        assert json.load(error)["message"].startswith("You've sent 150 reports")
    else:
        raise SystemExit("a report over the limit was taken")


def check_first_screen():
    began = time.monotonic()
    warnings = call("overview/current")["warnings"]
    lanes = call("timeline/ending", days=14)["lanes"]
    seconds = time.monotonic() - began
    print(f"{POINTS * len(HOURS_AGO)} reports were shown in {seconds:.3f} s")
    assert len(warnings) == POINTS // 3
    assert [len(lane["spells"]) for lane in lanes] == [len(HOURS_AGO)] * POINTS
    assert seconds < 5


settings = {"ADMIN_EMAIL": "admin@example.com", "ADMIN_PASSWORD": "a-long-password"}
server = subprocess.Popen([os.environ["PROGRAM"]], env=os.environ | settings)
try:
    wait_for_server()
    report_a_week()
    check_first_screen()
finally:
    server.terminate()
    server.wait()
