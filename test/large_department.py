#!/usr/bin/env python3
"""Runs a large department through the built server: 80 people, 50 duties and a year of requests.
Then booked days are handed over, and some people go part-time and share duties.

It fails if a call is refused unexpectedly or takes far too long, and prints the slowest of each kind.
"""
import datetime, random
from driver import call, hire_all, run

PEOPLE, DUTIES, JOB_SHARES, REQUESTS_EACH = 80, 50, 3, 2


def ask(client, days_ahead, length):
    first = datetime.date.today() + datetime.timedelta(days_ahead)
    last = first + datetime.timedelta(length - 1)
    return call(client, "requests/ask", first=str(first), last=str(last), reason="")


def accept_all(client):
    while asked := [favor for favor in call(client, "stand_ins/mine") if favor["reply"] == "asked"]:
        call(client, "stand_ins/answer", seen=asked[0], dates=asked[0]["dates"], given="accept")


def approve_if_ready(manager, request_id):
    detail = call(manager, "request_views/one", id=request_id)
    is_ready = detail["summary"]["stage"] == "ready"
    if is_ready:
        call(manager, "decisions/decide", seen=detail["proposal"], decision="approve", reply="")
    return is_ready


def hand_over_days(staff):
    # Every booked day that anyone could take is on offer at once, and some of those stay open.
    for client in staff:
        for favor in call(client, "stand_ins/mine"):
            for date in favor["dates"] if favor["reply"] == "booked" else []:
                shift = {"date": date, "duty_id": favor["duty_id"]}
                if takers := call(client, "offers/takers", **shift):
                    call(client, "offers/make", colleague_id=takers[-1]["id"], **shift)
    print(sum(len(call(client, "offers/mine")["made"]) for client in staff), "days are on offer")

    answered = set()
    for client in staff:
        for name, side in [("accept", "received"), ("decline", "received"), ("take_back", "made")]:
            for offer in call(client, "offers/mine")[side][:1]:
                call(client, f"offers/{name}", seen=offer)
                answered.add(name)
    assert len(answered) == 3


def set_days_off(manager, person_id, weekdays, days_ahead):
    seen = next(person["days_off"] for person in call(manager, "people/list") if person["id"] == person_id)
    first = datetime.date.today() + datetime.timedelta(days_ahead)
    call(manager, "days_off/set", seen=seen, weekdays=weekdays, first=str(first))


def go_part_time(manager, ids):
    # A change that's two years ahead gives each later one the most days to check.
    set_days_off(manager, ids[-1], [1], 730)
    call(manager, "workdays/close", date="9999-12-31", occasion="The last day")
    for duty, partner_id in zip(call(manager, "duties/roster")["duties"][1:JOB_SHARES + 1], ids[DUTIES:]):
        was = duty["details"]
        now = was | {"trained_ids": was["trained_ids"] + [partner_id], "partner_id": partner_id}
        call(manager, "duties/update", id=duty["id"], change={"was": was, "now": now})
        set_days_off(manager, was["holder_id"], [2, 3, 4, 5], 1)

    # This holder has no partner, so stand-ins are asked for every day that a request touches.
    set_days_off(manager, ids[JOB_SHARES + 1], [2, 3, 4, 5], 1)
    assert call(manager, "desk/waiting")["open_days"] != []


def play():
    manager, staff, ids = hire_all(PEOPLE)
    for number in range(DUTIES):
        details = {"name": f"Duty {number}", "holder_id": ids[number], "trained_ids": random.sample(ids, 8)}
        call(manager, "duties/add", details=details)

    # The first is the longest request that's allowed.
    requests = [ask(staff[0], 2, 366)]
    for client in staff[1:]:
        requests += [ask(client, 2 + 180 * turn + random.randrange(170), 7) for turn in range(REQUESTS_EACH)]
    for name in ["desk/waiting", "desk/all_requests"]:
        call(manager, name)
    week = call(manager, "workdays/upcoming")["workweek"]
    call(manager, "workdays/set_workweek", change={"was": week, "now": week})
    for client in staff:
        accept_all(client)

    approved = sum(approve_if_ready(manager, request_id) for request_id in requests)
    print(f"{approved} of {len(requests)} requests were approved")
    assert approved > len(requests) / 4
    assert call(manager, "desk/waiting")["open_days"] == []
    hand_over_days(staff)
    assert call(manager, "desk/waiting")["open_days"] == []
    go_part_time(manager, ids)
    call(manager, "calendar/four_weeks", **{"from": None})


random.seed(1)
run(play)
