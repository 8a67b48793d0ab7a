#!/usr/bin/env python3
"""Runs a department of 80 people and 50 duties through the built server. The 30 who hold no duty are
trained for all 50, and are listed in the same order on each. All the holders ask for the same two weeks.
Then the stand-ins answer at random while people fall ill, and a holder, a stand-in and the manager
load their screens after each step.

It fails if any call is refused, or takes more than three seconds.
"""
import datetime, random
from driver import call, hire_all, run, slowest

PEOPLE, DUTIES, MAX_SECONDS = 80, 50, 3
today = datetime.date.today()
monday = today + datetime.timedelta(14 - today.weekday())


def day(number):
    return str(monday + datetime.timedelta(number))


def favor_for(client, duty, reply):
    return next(it for it in call(client, "stand_ins/mine") if (it["duty"], it["reply"]) == (duty, reply))


def answer(client, duty, given, dates=None):
    favor = favor_for(client, duty, "declined" if given == "reconsider" else "asked")
    call(client, "stand_ins/answer", seen=favor, dates=dates or favor["dates"], given=given)


def answer_as_first_on_every_list(client):
    questions = call(client, "stand_ins/mine")
    assert len({it["duty"] for it in questions if it["reply"] == "asked"}) == DUTIES
    answer(client, "Duty 0", "accept", [day(0)])
    answer(client, "Duty 1", "decline", [day(1)])
    answer(client, "Duty 2", "accept")
    assert favor_for(client, "Duty 0", "accepted")["dates"] == [day(0)]
    assert favor_for(client, "Duty 1", "declined")["dates"] == [day(1)]
    assert favor_for(client, "Duty 2", "accepted")["dates"] == [day(it) for it in [2, 3, 4, 7, 8, 9, 10, 11]]


def load_screens(client, request_id=None):
    for name in ["account/me", "calendar/current_day", "request_views/mine", "stand_ins/mine", "offers/mine"]:
        call(client, name)
    call(client, "calendar/four_weeks", **{"from": day(0)})
    return call(client, "request_views/one", id=request_id) if request_id else None


def answer_at_random(stand_ins):
    client = random.choice([it for it in stand_ins if call(it, "stand_ins/mine")])
    favor = random.choice(call(client, "stand_ins/mine"))
    if favor["reply"] != "booked":
        choices = {"asked": ["accept", "decline"], "accepted": ["decline"], "declined": ["reconsider"]}
        call(client, "stand_ins/answer", seen=favor, dates=favor["dates"], given=random.choice(choices[favor["reply"]]))
    load_screens(client)


def manage(manager, request_id):
    for name in ["desk/waiting", "desk/all_requests"]:
        call(manager, name)
    detail = load_screens(manager, request_id)
    if detail["summary"]["stage"] == "ready":
        call(manager, "decisions/decide", seen=detail["proposal"], decision="approve", reply="")
    elif detail["replaceable"]:
        call(manager, "chasing/pass_over", id=request_id, person_id=detail["replaceable"][0]["person_id"])


def edit_duty(manager, number):
    duty = call(manager, "duties/roster")["duties"][number]
    was = duty["details"]
    call(manager, "duties/update", id=duty["id"], change={"was": was, "now": was | {"trained_ids": was["trained_ids"][::-1]}})


def play():
    manager, staff, ids = hire_all(PEOPLE)
    for number in range(DUTIES):
        details = {"name": f"Duty {number}", "holder_id": ids[number], "trained_ids": ids[DUTIES:]}
        call(manager, "duties/add", details=details)
    requests = [call(client, "requests/ask", first=day(0), last=day(11), reason="") for client in staff[:DUTIES]]

    answer_as_first_on_every_list(staff[DUTIES])
    for number in range(2, 8):
        for _ in range(3):
            answer_at_random(staff[DUTIES:DUTIES + 4])
        load_screens(staff[number], requests[number])
        manage(manager, requests[number])
        if number % 3 == 0:
            call(manager, "absences/record", person_id=ids[DUTIES - number], first=str(today), last=day(11), note="")
            edit_duty(manager, number)
    assert max(slowest.values()) <= MAX_SECONDS


random.seed(1)
run(play)
