#!/usr/bin/env python3
"""Takes a voyage of 366 days through the built server, from its log to its report."""
import datetime
import http.cookiejar
import json
import os
import pathlib
import re
import subprocess
import time
import urllib.error
import urllib.request
import uuid

LOG = pathlib.Path("server.log")
PASSWORD = "a-password-for-this-test"
DATES = [str(datetime.date(2024, 1, 1) + datetime.timedelta(days)) for days in range(366)]
FIRST, PRESENT = {"miles": 310, "hours": 24}, {"miles": 300, "hours": 24}
CALM = {"wind": 4, "waves": 1.25}
REASON = "🌊" * 200


class Person:
    def __init__(self):
        cookies = urllib.request.HTTPCookieProcessor(http.cookiejar.CookieJar())
        self.opener = urllib.request.build_opener(cookies, urllib.request.ProxyHandler({}))

    def call(self, export, **arguments):
        url = os.environ["URL"]
        headers = {
            "Content-Type": "application/json",
            "Idempotency-Key": str(uuid.uuid4()),
            "Origin": url,
        }
        body = json.dumps(arguments).encode()
        request = urllib.request.Request(f"{url}/_calls/{export}", body, headers)
        with self.opener.open(request, timeout=30) as reply:
            return json.loads(reply.read() or "null")


def eventually(attempt):
    for _ in range(300):
        try:
            return attempt()
        except (OSError, IndexError):
            time.sleep(0.1)
    return attempt()


def join_as_client():
    client = Person()
    details = {"name": "Ann", "email": "ann@example.com", "password": PASSWORD}
    client.call("account/join", **details)
    code = eventually(lambda: re.findall(r"mail: +(\w+-\w+-\w+)", LOG.read_text())[0])
    client.call("account/join", code=code, **details)
    return client


def fuss_over(client, voyage, entry):
    """Does a day's worth of what src/limits.stet has to leave room for."""
    runs = [entry["run"], {"miles": 301, "hours": 24}, {"miles": 302, "hours": 24}, entry["run"]]
    for was, now in zip(runs, runs[1:]):
        change = {"was": was, "now": now}
        client.call("logbook/correct", id=voyage, date=entry["date"], change=change)
    client.call("history/send", id=voyage, text="word " * 200)


def report_on(client, analyst, dates):
    terms = {"speed": 13, "max_wind": 4, "max_waves": 1.25}
    names = {field: "Å" * 60 for field in ["ship", "company", "from_port", "to_port"]}
    voyage = client.call("voyages/open", charter={**names, "terms": terms})
    runs = [{"date": date, "run": FIRST} for date in dates]
    client.call("logbook/add_all", id=voyage, entries=runs)
    for entry in runs:
        fuss_over(client, voyage, entry)
    weather = [{"date": date, "weather": CALM} for date in dates]
    analyst.call("weather/add_all", id=voyage, entries=weather)
    for date in dates:
        client.call("logbook/correct", id=voyage, date=date, change={"was": FIRST, "now": PRESENT})
    return voyage, issue(client, analyst, voyage, earlier_reports=0)


def issue(client, analyst, voyage, earlier_reports):
    figures = analyst.call("voyages/one", id=voyage)["figures"]
    seen = {"figures": figures, "earlier_reports": earlier_reports}
    number = analyst.call("reports/issue", id=voyage, seen=seen, remarks="🌊" * 2000)
    return client.call("reports/one", id=voyage, number=number)["report"]


def amend(analyst, voyage, **terms):
    was = analyst.call("voyages/one", id=voyage)["figures"]["charter"]
    now = {**was, "terms": {**was["terms"], **terms}}
    analyst.call("voyages/amend", id=voyage, change={"was": was, "now": now})


def set_aside(analyst, voyage, date, reason):
    analyst.call("unfair_days/set_aside", id=voyage, date=date, change={"was": None, "now": reason})


def is_refused(attempt):
    try:
        attempt()
    except urllib.error.HTTPError as error:
        return error.code in (400, 422)
    return False


def check_refusals(analyst, voyage):
    """The page's types can't hold these, so no scene can send them."""
    assert is_refused(lambda: amend(analyst, voyage, margin=2.01))
    assert is_refused(lambda: amend(analyst, voyage, speed=1.5, margin=0.6))
    assert is_refused(lambda: set_aside(analyst, voyage, DATES[0], " "))
    assert is_refused(lambda: set_aside(analyst, voyage, DATES[0], REASON + "!"))
    change = {"was": CALM, "now": {**CALM, "current": 5.01}}
    assert is_refused(lambda: analyst.call("weather/set", id=voyage, date=DATES[0], change=change))


def check_allowances(client, analyst, voyage):
    """Gives every day a current, and then sets all but one aside, with the longest reason."""
    amend(analyst, voyage, margin=0.25, currents="corrected")
    weather = [{"date": date, "weather": {**CALM, "current": 0.33}} for date in DATES]
    assert analyst.call("weather/add_all", id=voyage, entries=weather) == 366

    # 109,800 miles take 9,022.19 hours at 12.17 knots, and 8,611.76 at 12.75.
    expected = {"speed": 12.17, "outcome": {"missed": 410.42}}
    found = issue(client, analyst, voyage, earlier_reports=1)["found"]
    assert found["verdict"] == expected, found
    assert found["correction"] == {"added": -2898.72, "miles": 106901.28}, found

    for date in DATES[1:]:
        set_aside(analyst, voyage, date, REASON)
    report = issue(client, analyst, voyage, earlier_reports=2)
    assert report["found"]["verdict"] == expected, report["found"]
    assert [day["standing"] for day in report["working"]["days"]] == ["counts"] + ["set_aside"] * 365
    assert [day["set_aside"] for day in report["figures"]["days"][1:]] == [REASON] * 365


def check_other_voyages(client, analyst, voyage):
    """Gives the ship six more years, each with the most distance that a day can have."""
    charter = client.call("voyages/one", id=voyage)["figures"]["charter"]
    runs = [{"date": date, "run": {"miles": 1250, "hours": 25}} for date in DATES]
    weather = [{"date": date, "weather": {**CALM, "current": -5}} for date in DATES]
    ids = [client.call("voyages/open", charter={**charter, "ship": "å" * 60}) for _ in range(6)]
    for other in ids:
        client.call("logbook/add_all", id=other, entries=runs)
        analyst.call("weather/add_all", id=other, entries=weather)

    for viewer in [client, analyst]:
        others = viewer.call("other_voyages/list", id=voyage)
        assert [line["found"]["good"]["days"] for line in others["voyages"]] == [366] * 5, others
        assert others["usual_speed"] == 55, others


def main():
    settings = {"ADMIN_EMAIL": "admin@example.com", "ADMIN_PASSWORD": PASSWORD, "SMTP": "log"}
    with LOG.open("w") as log:
        program = [os.environ["PROGRAM"]]
        server = subprocess.Popen(program, env=os.environ | settings, stdout=log, stderr=log)
    try:
        analyst = Person()
        login = {"email": "admin@example.com", "password": PASSWORD}
        eventually(lambda: analyst.call("account/sign_in", **login))
        client = join_as_client()
        voyage, report = report_on(client, analyst, DATES)

        # 109,800 miles take 8,784 hours at 12.5 knots, and 8,446.15 at 13.
        expected = {"speed": 12.5, "outcome": {"missed": 337.85}}
        assert report["found"]["verdict"] == expected, report["found"]
        assert len(report["figures"]["days"]) == 366
        assert [day["standing"] for day in report["working"]["days"]] == ["counts"] * 366
        times = {"knots": 0.5, "time_taken": 8784, "time_promised": 8446.15}
        assert report["working"]["shortfall"] == times, report["working"]["shortfall"]
        revised = [{"date": date, "first": FIRST, "present": PRESENT} for date in DATES]
        assert report["figures"]["revisions"] == revised

        check_refusals(analyst, voyage)
        check_allowances(client, analyst, voyage)
        check_other_voyages(client, analyst, voyage)
        assert client.call("reports/one", id=voyage, number=1)["report"] == report
    finally:
        server.terminate()
        server.wait()


if __name__ == "__main__":
    main()
