#!/usr/bin/env python3
"""Takes a voyage of 366 days through the built server, from its log to its report."""
import datetime
import http.cookiejar
import json
import os
import pathlib
import re
import subprocess
import time
import urllib.request
import uuid

LOG = pathlib.Path("server.log")
PASSWORD = "a-password-for-this-test"
DATES = [str(datetime.date(2024, 1, 1) + datetime.timedelta(days)) for days in range(366)]
FIRST, PRESENT = {"miles": 310, "hours": 24}, {"miles": 300, "hours": 24}


class Person:
    def __init__(self):
        cookies = urllib.request.HTTPCookieProcessor(http.cookiejar.CookieJar())
        self.opener = urllib.request.build_opener(cookies, urllib.request.ProxyHandler({}))

    def call(self, export, **arguments):
        url = os.environ["URL"]
        headers = {
            "Content-Type": "application/json",
            "Idempotency-Key": str(uuid.uuid4()),
            "Origin": url,
        }
        body = json.dumps(arguments).encode()
        request = urllib.request.Request(f"{url}/_calls/{export}", body, headers)
        with self.opener.open(request, timeout=30) as reply:
            return json.loads(reply.read() or "null")


def eventually(attempt):
    for _ in range(300):
        try:
            return attempt()
        except (OSError, IndexError):
            time.sleep(0.1)
    return attempt()


def join_as_client():
    client = Person()
    details = {"name": "Ann", "email": "ann@example.com", "password": PASSWORD}
    client.call("account/join", **details)
    code = eventually(lambda: re.findall(r"mail: +(\w+-\w+-\w+)", LOG.read_text())[0])
    client.call("account/join", code=code, **details)
    return client


def fuss_over(client, voyage, entry):
    """Does a day's worth of what src/limits.stet has to leave room for."""
    runs = [entry["run"], {"miles": 301, "hours": 24}, {"miles": 302, "hours": 24}, entry["run"]]
    for was, now in zip(runs, runs[1:]):
        change = {"was": was, "now": now}
        client.call("logbook/correct", id=voyage, date=entry["date"], change=change)
    client.call("history/send", id=voyage, text="word " * 200)


def report_on(client, analyst, dates):
    terms = {"speed": 13, "max_wind": 4, "max_waves": 1.25}
    names = {field: "Å" * 60 for field in ["ship", "company", "from_port", "to_port"]}
    voyage = client.call("voyages/open", charter={**names, "terms": terms})
    runs = [{"date": date, "run": FIRST} for date in dates]
    client.call("logbook/add_all", id=voyage, entries=runs)
    for entry in runs:
        fuss_over(client, voyage, entry)
    weather = [{"date": date, "weather": {"wind": 4, "waves": 1.25}} for date in dates]
    analyst.call("weather/add_all", id=voyage, entries=weather)
    for date in dates:
        client.call("logbook/correct", id=voyage, date=date, change={"was": FIRST, "now": PRESENT})
    seen = {"figures": analyst.call("voyages/one", id=voyage)["figures"], "earlier_reports": 0}
    number = analyst.call("reports/issue", id=voyage, seen=seen, remarks="🌊" * 2000)
    return client.call("reports/one", id=voyage, number=number)["report"]


def main():
    settings = {"ADMIN_EMAIL": "admin@example.com", "ADMIN_PASSWORD": PASSWORD, "SMTP": "log"}
    with LOG.open("w") as log:
        program = [os.environ["PROGRAM"]]
        server = subprocess.Popen(program, env=os.environ | settings, stdout=log, stderr=log)
    try:
        analyst = Person()
        login = {"email": "admin@example.com", "password": PASSWORD}
        eventually(lambda: analyst.call("account/sign_in", **login))
        report = report_on(join_as_client(), analyst, DATES)

        # 109,800 miles take 8,784 hours at 12.5 knots, and 8,446.15 at 13.
        expected = {"speed": 12.5, "outcome": {"missed": 337.85}}
        assert report["found"]["verdict"] == expected, report["found"]
        assert len(report["figures"]["days"]) == 366
        assert [day["standing"] for day in report["working"]["days"]] == ["counts"] * 366
        times = {"knots": 0.5, "time_taken": 8784, "time_promised": 8446.15}
        assert report["working"]["shortfall"] == times, report["working"]["shortfall"]
        revised = [{"date": date, "first": FIRST, "present": PRESENT} for date in DATES]
        assert report["figures"]["revisions"] == revised
    finally:
        server.terminate()
        server.wait()


if __name__ == "__main__":
    main()
