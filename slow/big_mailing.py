#!/usr/bin/env python3
# Has the built server send thousands of mails at once, about a very busy river, through a relay that
# limits its connections, hangs on one address and refuses another's mail at the last line. It waits
# for the server's minute, so the gate leaves it out. To run it:
#
#     stet build && slow/big_mailing.py tmp/main
import asyncio
import collections
import email
import email.policy
import json
import os
import subprocess
import sys
import tempfile
import threading
import time
import urllib.request
from datetime import datetime, timedelta, timezone

POINTS = 60
REPORTS = 149  # at each point, which leaves room for one more
PEOPLE = ["hangs", "refused", *(f"person{number}" for number in range(50))]
CONNECTIONS = 80
PORT = int(os.environ.get("PORT", 8470))
URL = f"http://127.0.0.1:{PORT}"
PASSWORD = "a-long-password"

inboxes = collections.defaultdict(list)
open_connections = 0


async def take_mail(reader, writer):
    writer.write(b"220 relay\r\n")
    name = None
    while line := (await reader.readline()).decode():
        if line.startswith("RCPT"):
            name = line.split("<")[1].split("@")[0]
            if name == "hangs" and inboxes[name]:
                return await reader.read()
        if line.startswith("DATA"):
            writer.write(b"354 go on\r\n")
            text = await reader.readuntil(b"\r\n.\r\n")
            await asyncio.sleep(0.1)
            if name == "refused" and inboxes[name]:
                writer.write(b"554 5.7.1 refused\r\n")
                continue
            inboxes[name].append(email.message_from_bytes(text, policy=email.policy.default))
        if line.startswith("QUIT"):
            return writer.write(b"221 bye\r\n")
        writer.write(b"250 ok\r\n")


async def admit(reader, writer):
    global open_connections
    if open_connections >= CONNECTIONS:
        writer.write(b"421 4.7.0 too many connections\r\n")
        return writer.close()
    open_connections += 1
    try:
        await take_mail(reader, writer)
    except (OSError, asyncio.IncompleteReadError):
        pass
    finally:
        open_connections -= 1
        writer.close()


async def run_relay():
    await (await asyncio.start_server(admit, "127.0.0.1", PORT + 1, backlog=1024)).serve_forever()


def new_client():
    browser = urllib.request.build_opener(urllib.request.HTTPCookieProcessor())

    def call(export, **arguments):
        headers = {"content-type": "application/json", "origin": URL}
        body = json.dumps(arguments).encode()
        request = urllib.request.Request(f"{URL}/_calls/{export}", body, headers)
        return json.loads(browser.open(request, timeout=30).read() or "null")

    return call


def signed_in(name):
    call = new_client()
    call("account/sign_in", email=f"{name}@example.com", password=PASSWORD)
    return call


def wait_for(condition, seconds):
    deadline = time.monotonic() + seconds
    while not condition():
        assert time.monotonic() < deadline, "that took too long"
        time.sleep(0.1)


def list_a_quiet_river(admin):
    admin_id, now = admin("people/list")[0]["id"], datetime.now(timezone.utc)
    ids = [admin("points/add", point={"name": f"Village {i}", "mile": i}) for i in range(POINTS)]
    for number, point_id in enumerate(ids):
        admin("assignments/add", point_id=point_id, observer_id=admin_id)
        for hours in range(1, REPORTS + 1):
            seen_at = (now - timedelta(hours=hours, minutes=number)).isoformat()
            report = {"point_id": point_id, "ice": "solid", "water": "steady", "seen_at": seen_at}
            admin("reports/send", report=report)
    return ids


def add_followers(admin, point_ids):
    for name in PEOPLE:
        admin("people/invite", name=name, email=f"{name}@example.com", role="observer")
        wait_for(lambda: inboxes[name], 30)
        code = inboxes[name][0].get_content().split("#")[1].split()[0]
        new_client()("reset/set_password", code=code, password=PASSWORD)
        follower = signed_in(name)
        for point_id in point_ids:
            follower("follows/start", point_id=point_id)


def timed(call, export):
    began = time.monotonic()
    return call(export), time.monotonic() - began


def check_mailing(admin, point_ids):
    # The reports come just after the server has looked, which leaves it the least time.
    time.sleep(61 - time.time() % 60)
    for number, point_id in enumerate(point_ids):
        water = ["rising", "falling"][number % 2]
        admin("reports/send", report={"point_id": point_id, "ice": "solid", "water": water})

    began, visitor, waits = time.monotonic(), new_client(), []

    def count_mail():
        waits.append(timed(visitor, "overview/current")[1])
        return sum(len(inboxes[name]) - 1 for name in PEOPLE)

    wanted = POINTS * (len(PEOPLE) - 2)
    try:
        wait_for(lambda: count_mail() >= wanted, 120)
    finally:
        print(f"{count_mail()} mails of {wanted} went in {time.monotonic() - began:.0f} s")
        print(f"a visitor waited {max(waits):.3f} s at most")
    assert max(waits) < 2

    time.sleep(2)
    subjects = sorted(f"Possible jam near Village {number}" for number in range(POINTS))
    for name in PEOPLE[2:]:
        assert sorted(mail["subject"] for mail in inboxes[name][1:]) == subjects

    listed, seconds = timed(admin, "whom_to_phone/list")
    print(f"whom to phone was listed in {seconds:.3f} s")
    assert len(listed["settlements"]) == POINTS
    for settlement in listed["settlements"]:
        assert sorted(it["name"] for it in settlement["followers"] if not it["is_mailed"]) == PEOPLE[:2]


threading.Thread(target=lambda: asyncio.run(run_relay()), daemon=True).start()
with tempfile.TemporaryDirectory() as folder, open(f"{folder}/log", "w") as log:
    settings = {
        "PORT": str(PORT), "DATA": f"{folder}/data", "SITE_URL": URL,
        "SMTP": f"127.0.0.1:{PORT + 1}", "MAIL_FROM": "app@example.com",
        "ADMIN_EMAIL": "admin@example.com", "ADMIN_PASSWORD": PASSWORD,
    }
    server = subprocess.Popen([sys.argv[1]], env=os.environ | settings, stderr=log)
    try:
        time.sleep(2)
        admin = signed_in("admin")
        point_ids = list_a_quiet_river(admin)
        add_followers(admin, point_ids)
        check_mailing(admin, point_ids)
    finally:
        server.terminate()
        server.wait()
