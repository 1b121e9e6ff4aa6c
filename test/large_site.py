#!/usr/bin/env python3
# Runs a site of 500 plots through the built server. Each has a warning and a day's worth of the
# longest inspections, and a change to the winter break has to look at all of them.
import datetime
import http.client
import json
import os
import subprocess
import time

PLOTS = 500
settings = {"ADMIN_EMAIL": "sec@example.com", "ADMIN_PASSWORD": "a-long-password", "SMTP": "log"}
cookie = ""
slowest = {}


def start(program):
    global connection
    log = open("server.log", "a")
    server = subprocess.Popen([program], env=os.environ | settings, stdout=log, stderr=log)
    for _ in range(300):
        connection = http.client.HTTPConnection("127.0.0.1", int(os.environ["PORT"]), timeout=60)
        try:
            connection.connect()
            break
        except OSError:
            time.sleep(0.1)
    return server


def call(name, /, **arguments):
    global cookie
    began = time.monotonic()
    headers = {"content-type": "application/json", "origin": os.environ["URL"], "cookie": cookie}
    connection.request("POST", f"/_calls/{name}", json.dumps(arguments), headers)
    reply = connection.getresponse()
    body = reply.read()
    slowest[name] = max(slowest.get(name, 0), time.monotonic() - began)
    assert reply.status == 200, (name, reply.status, body[:300])
    cookie = "; ".join(it.split(";")[0] for it in reply.headers.get_all("set-cookie", [])) or cookie
    return json.loads(body or "null")


def date(day):
    return str(datetime.date(1970, 1, 1) + datetime.timedelta(day))


def record(tenancy_id, day, cultivated=40):
    findings = {"cultivated": cultivated, "concerns": [], "note": "🌱" * 1000}
    call("inspections/record", tenancy_id=tenancy_id, made_on=date(day), findings=findings)
    return {"tenancy_id": tenancy_id, "made_on": day, "findings": findings}


server = start(os.environ["PROGRAM"])
try:
    call("account/sign_in", email=settings["ADMIN_EMAIL"], password=settings["ADMIN_PASSWORD"])
    today = call("account/me")["today"]
    call("people/invite", name="Ann", email="ann@example.com", role="tenant")
    ann = next(it["id"] for it in call("people/list") if it["name"] == "Ann")
    call("plots/add", numbers=f"1-{PLOTS}")
    ids = [
        call("plots/let_to", number=str(number + 1), tenant_id=ann, since=date(today - 30))
        for number in range(PLOTS)
    ]

    causes = [record(id, today - 13) for id in ids]
    for proposal in call("warnings/board")["proposals"]:
        call("warnings/issue", seen=proposal, message="")
    for id in ids:
        for day in range(today - 12, today + 1):
            record(id, day)

    deadline = call("warnings/board")["rows"][-1]["deadline"]
    call("site_rules/add_winter", dates={"first": date(today - 1), "last": date(today + 182)})
    assert call("warnings/board")["rows"][-1]["deadline"] > deadline + 180
    assert len(call("inspections/round")["stops"]) == PLOTS
    assert len(call("reports/one", id=ids[-1])["events"]) == 15

    for cause in causes:
        call("inspections/withdraw", seen=cause, reason="Wrong plot")
    assert all(row.get("warning") is None for row in call("warnings/board")["rows"])
    for name, seconds in slowest.items():
        print(f"{name}: {seconds * 1000:.0f} ms at most")
finally:
    server.terminate()
    server.wait()
