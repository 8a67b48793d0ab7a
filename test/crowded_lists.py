#!/usr/bin/env python3
"""Runs a department of 80 people and 50 duties through the built server. The 30 who hold no duty are
trained for all 50, and are listed in the same order on each. All the holders ask for the same two weeks.

It fails if a call is refused, or takes more than three seconds.
"""
import datetime
from driver import call, hire_all, run, slowest

PEOPLE, DUTIES, MAX_SECONDS = 80, 50, 3
today = datetime.date.today()
monday = today + datetime.timedelta(14 - today.weekday())


def day(number):
    return str(monday + datetime.timedelta(number))


def favor_for(client, duty, reply):
    return next(it for it in call(client, "stand_ins/mine") if (it["duty"], it["reply"]) == (duty, reply))


def answer(client, duty, given, dates=None):
    favor = favor_for(client, duty, "declined" if given == "reconsider" else "asked")
    call(client, "stand_ins/answer", seen=favor, dates=dates or favor["dates"], given=given)


def answer_as_first_on_every_list(client):
    questions = call(client, "stand_ins/mine")
    assert len({it["duty"] for it in questions if it["reply"] == "asked"}) == DUTIES
    answer(client, "Duty 0", "accept", [day(0)])
    answer(client, "Duty 1", "decline", [day(1)])
    answer(client, "Duty 2", "accept")
    assert favor_for(client, "Duty 0", "accepted")["dates"] == [day(0)]
    assert favor_for(client, "Duty 1", "declined")["dates"] == [day(1)]
    assert favor_for(client, "Duty 2", "accepted")["dates"] == [day(it) for it in [2, 3, 4, 7, 8, 9, 10, 11]]


def play():
    manager, staff, ids = hire_all(PEOPLE)
    for number in range(DUTIES):
        details = {"name": f"Duty {number}", "holder_id": ids[number], "trained_ids": ids[DUTIES:]}
        call(manager, "duties/add", details=details)
    for client in staff[:DUTIES]:
        call(client, "requests/ask", first=day(0), last=day(11), reason="")

    answer_as_first_on_every_list(staff[DUTIES])
    assert max(slowest.values()) <= MAX_SECONDS


run(play)
