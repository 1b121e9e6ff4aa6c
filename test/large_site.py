#!/usr/bin/env python3
# Runs a site of 500 plots through the built server. Each has a warning and a day's worth of the
# longest inspections, and a change to the winter break has to look at all of them. Then 500 more
# each get the longest plan, and are inspected under it. One more has its plan corrected as often
# as it can be. All of that mail is to one tenant, and has to go in order. Last, the first 500 get
# a warning that can't be emailed, and are ended.
import datetime
import http.client
import json
import os
import re
import subprocess
import time

PLOTS = 500
settings = {"ADMIN_EMAIL": "sec@example.com", "ADMIN_PASSWORD": "a-long-password", "SMTP": "log"}
cookie = ""
slowest = {}


def start(program):
    global connection
    log = open("server.log", "a")
    server = subprocess.Popen([program], env=os.environ | settings, stdout=log, stderr=log)
    for _ in range(300):
        connection = http.client.HTTPConnection("127.0.0.1", int(os.environ["PORT"]), timeout=60)
        try:
            connection.connect()
            break
        except OSError:
            time.sleep(0.1)
    return server


def call(name, /, status=200, **arguments):
    global cookie
    began = time.monotonic()
    headers = {"content-type": "application/json", "origin": os.environ["URL"], "cookie": cookie}
    connection.request("POST", f"/_calls/{name}", json.dumps(arguments), headers)
    reply = connection.getresponse()
    body = reply.read()
    slowest[name] = max(slowest.get(name, 0), time.monotonic() - began)
    assert reply.status == status, (name, reply.status, body[:300])
    cookie = "; ".join(it.split(";")[0] for it in reply.headers.get_all("set-cookie", [])) or cookie
    return json.loads(body or "null")


def date(day):
    return str(datetime.date(1970, 1, 1) + datetime.timedelta(day))


def record(tenancy_id, day, cultivated=40):
    findings = {"cultivated": cultivated, "concerns": [], "note": "🌱" * 1000}
    call("inspections/record", tenancy_id=tenancy_id, made_on=date(day), findings=findings)
    return {"tenancy_id": tenancy_id, "made_on": day, "findings": findings}


def subjects_sent(count):
    for _ in range(600):
        subjects = re.findall(r'mail: not sent, to "ann@example.com": "(.* plot .*)"', open("server.log").read())
        if len(subjects) >= count:
            break
        time.sleep(0.1)
    return subjects


def let_plots(first, tenant_id, since):
    call("plots/add", numbers=f"{first}-{first + PLOTS - 1}")
    return [
        call("plots/let_to", number=str(number), tenant_id=tenant_id, since=date(since))
        for number in range(first, first + PLOTS)
    ]


server = start(os.environ["PROGRAM"])
try:
    call("account/sign_in", email=settings["ADMIN_EMAIL"], password=settings["ADMIN_PASSWORD"])
    today = call("account/me")["today"]
    call("people/invite", name="Ann", email="ann@example.com", role="tenant")
    ann = next(it["id"] for it in call("people/list") if it["name"] == "Ann")
    ids = warned_ids = let_plots(1, ann, today - 30)

    causes = [record(id, today - 13) for id in ids]
    for proposal in call("warnings/board")["proposals"]:
        call("warnings/issue", seen=proposal, message="")
    for id in ids:
        for day in range(today - 12, today + 1):
            record(id, day)

    deadline = call("warnings/board")["rows"][-1]["deadline"]
    call("site_rules/add_winter", dates={"first": date(today - 1), "last": date(today + 182)})
    assert call("warnings/board")["rows"][-1]["deadline"] > deadline + 180
    assert len(call("inspections/round")["stops"]) == PLOTS
    assert len(call("reports/one", id=ids[-1])["events"]) == 15

    for cause in causes:
        call("inspections/withdraw", seen=cause, reason="Wrong plot")
    assert all(row.get("warning") is None for row in call("warnings/board")["rows"])

    ids = let_plots(PLOTS + 1, ann, today - 30)
    targets = [{"percent": 60 + 5 * i, "days": 177 + i} for i in range(4)]
    offer = call("reports/one", id=ids[0])["offer"]
    refusal = call("plans/agree", seen=offer, targets=[{"percent": 75, "days": 181}], status=400)
    assert "1 to 180 days" in str(refusal), refusal
    for id in ids:
        call("plans/agree", seen=call("reports/one", id=id)["offer"], targets=targets)
        for day in range(today - 14, today + 1):
            latest = record(id, day)

    call("inspections/withdraw", seen=latest, reason="Wrong plot")
    call("site_rules/add_winter", dates={"first": date(today + 200), "last": date(today + 383)})
    winter = call("site_rules/winters")[0]
    call("site_rules/remove_winter", seen=winter, status=409)
    board = call("warnings/board")
    assert len(board["offers"]) == PLOTS
    for row in board["rows"][PLOTS:]:
        assert row["stage"] == "on_a_plan"
        assert row["next_target"] == {"percent": 60, "date": today + 182 + 184 + 177}
    assert len(call("letters/current_plan", id=ids[-1])["paragraphs"][2].splitlines()) == 4

    call("plots/add", numbers="1001")
    id = call("plots/let_to", number="1001", tenant_id=ann, since=date(today))
    days = [1, 2, 3, 4]
    targets = [{"percent": 60 + 5 * i, "days": days[i]} for i in range(4)]
    call("plans/agree", seen=call("reports/one", id=id)["offer"], targets=targets)
    for i in reversed(range(4)):
        while days[i] < 177 + i:
            days[i] += 1
            call("corrections/correct", seen=call("reports/one", id=id)["correctable"], days=days)

    report = call("reports/one", id=id)
    assert len(report["events"]) == 1 + 4 * 176
    for last in [0, 181]:
        refusal = call("corrections/correct", seen=report["correctable"], days=days[:3] + [last], status=400)
        assert "1 to 180 days" in str(refusal), refusal
    assert call("warnings/board")["rows"][-1]["next_target"] == board["rows"][-1]["next_target"]
    assert call("letters/current_plan", id=id)["subject"] == "Corrected plan for plot 1001"

    subjects = (
        [f"Friendly word about plot {1 + i}" for i in range(PLOTS)]
        + [f"Friendly word about plot {1 + i} no longer counts" for i in range(PLOTS)]
        + [f"Plan for plot {PLOTS + 1 + i}" for i in range(PLOTS + 1)]
        + ["Corrected plan for plot 1001"] * 4 * 176
    )
    assert subjects_sent(len(subjects)) == subjects

    call("people/set_disabled", id=ann, is_disabled=True)
    for proposal in call("warnings/board")["proposals"]:
        call("warnings/issue", seen=proposal, message="")
    assert [row["tenancy_id"] for row in call("warnings/board")["rows"] if row["has_unsent_letter"]] == warned_ids
    assert call("reports/one", id=warned_ids[-1])["unsent"] == ["warning"]
    for ended_id in warned_ids + [id]:
        call("plots/end_tenancy", id=ended_id)
    for name, seconds in slowest.items():
        print(f"{name}: {seconds * 1000:.0f} ms at most")
finally:
    server.terminate()
    server.wait()
