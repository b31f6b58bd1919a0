#!/usr/bin/env python3
"""Fills the built program to its limits, and calls each route."""
import datetime
import json
import time

from support.service import call, running

AWARDS, DEADLINES, EXTENSIONS = 2_000, 200, 20
START = datetime.date.today()


def day(offset):
    return str(START + datetime.timedelta(offset))


def timed(method, path, body=None, status=200):
    began = time.monotonic()
    content = call(method, path, body, status)
    print(f"{method} {path[:40]}: {len(content)} bytes in {time.monotonic() - began:.2f} s")
    return content


def award_id(number):
    return f"{number:064}"


# Runs of 20 holidays make most dates roll a long way.
sponsor_id = "s" * 64
sponsor = {"name": "n" * 400, "holidays": [day(n // 20 * 25 + n % 20) for n in range(2_000)]}
award = {
    "sponsor": sponsor_id,
    "title": "t" * 400,
    "investigators": [{"name": "n" * 400, "email": f"{n:064}@uni.example"} for n in range(10)],
    "lead_days": [],
    "chase_days": list(range(357, 367)),
    "escalate": {
        "from_day": 1,
        "to": [{"name": "c" * 400, "email": f"c{n:063}@uni.example"} for n in range(5)],
    },
    "start": day(0),
    "end": day(DEADLINES),
    "roll": "following",
    "reports": [
        {"id": f"{n:064}", "kind": "interim", "due": {"days": n}, "after": "end"}
        for n in range(DEADLINES)
    ],
}

with running():
    timed("PUT", f"/sponsors/{sponsor_id}", sponsor, 201)
    for number in range(AWARDS):
        call("PUT", f"/awards/{award_id(number)}", award, 201)
    call("PUT", "/awards/one-too-many", award, 409)

    # The first award has the most extensions, and 2,000 reminders for a relay that's down.
    first = f"/awards/{award_id(0)}"
    for number in range(1, EXTENSIONS + 1):
        extension = {"effective": day(0), "new_end": day(DEADLINES + number)}
        call("POST", f"{first}/extensions", extension, 201)
    reports = [report | {"due": {"days": 0}} for report in award["reports"]]
    timed("PUT", first, award | {"reports": reports, "lead_days": list(range(357, 367))})
    timed("PUT", f"/sponsors/{sponsor_id}", sponsor | {"name": "renamed"})
    timed("PUT", f"{first}/reports/{reports[0]['id']}/submitted")

    # The second has an agreed date for each report, which the most extensions then move.
    second = f"/awards/{award_id(1)}"
    agreed = [f"{second}/reports/{report['id']}/agreed" for report in award["reports"]]
    for path in agreed:
        call("PUT", path, {"date": day(DEADLINES)})
    for number in range(1, EXTENSIONS + 1):
        extension = {"effective": day(0), "new_end": day(DEADLINES + number)}
        call("POST", f"{second}/extensions", extension, 201)
    timed("PUT", second, award)
    timed("DELETE", agreed[0])
    timed("DELETE", f"{second}/extensions/{day(DEADLINES + EXTENSIONS)}")
    timed("PUT", agreed[0], {"date": day(DEADLINES)})
    timed("DELETE", f"{second}/extensions/{day(DEADLINES + EXTENSIONS - 1)}", status=409)

    # Every report of the third is submitted, so each is checked when the award is saved.
    third = f"/awards/{award_id(2)}"
    for report in award["reports"]:
        call("PUT", f"{third}/reports/{report['id']}/submitted")
    timed("PUT", third, award | {"title": "renamed"})
    timed("PUT", third, award | {"end": day(DEADLINES + 1)}, 409)

with running():
    deadlines = json.loads(timed("GET", second))["deadlines"]
    assert [row["agreed"] for row in deadlines] == [day(DEADLINES)] * DEADLINES
    assert [row["unrolled"] for row in deadlines] == (
        [day(DEADLINES)] + [day(DEADLINES + EXTENSIONS - 1)] * (DEADLINES - 1)
    )
    assert len(json.loads(timed("GET", first))["deadlines"]) == DEADLINES
    assert len(json.loads(timed("GET", "/awards"))["awards"]) == AWARDS
    assert timed("GET", "/calendar.csv").count(b"\n") == 1 + AWARDS * DEADLINES
    assert len(json.loads(timed("GET", "/reminders?limit=1000"))["reminders"]) == 1_000

    # A page may begin anywhere, and each has to look at every award.
    rows, cursor = [], ""
    for _ in range(3):
        page = json.loads(timed("GET", f"/outstanding?within=366&limit=1000&from={cursor}"))
        rows += [(row["due"], row["award"], row["report"]) for row in page["reports"]]
        cursor = page["next"]
    assert len(rows) == 3_000 and rows == sorted(set(rows))
    assert json.loads(timed("GET", "/outstanding?within=0")) == {"reports": []}
