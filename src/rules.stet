// The rules that every change has to follow, whichever mutation or job makes it. If one is broken,
// nothing is saved. Those with `proved require` are also proved never to be.
part of state

pub State is saved_state.Stored {
  keeps_members = true
  keeps_jobs = true
  staff_role = Role.manager.rank()  // The lowest rank for an export that takes `Staff`.

  fn add_to_change(before: State, edit after: State, edit tx: saved_state.Tx) {
    offers.end_stale(edit after, max(before.today(tx.now), after.today(tx.now)))
    notices.send(before, after, edit tx)
  }

  fn rules(before: State, after: State, edit tx: saved_state.Tx) {
    // A new table won't compile until it's listed here. Give it a rule too.
    State {
      weekdays: _,
      time_zone: _,
      closed_days: _,
      people,
      days_off,
      duties,
      requests,
      notes,
      stand_ins,
      passed_over,
      offers: _,
      taken_back,
    } = after

    (user_id, today) = (copy tx.user_id, before.today(tx.now))
    is_manager = tx.role >= Role.manager.rank()

    only_own_name = people.all_changes(
      before.people,
      (id, was, now) => id == user_id and now?.has_left == was?.has_left,
    )
    same_duties = duties.all_changes(before.duties, (_, _, _) => false)
    kept_department = tx.keeps_rule(
      "only a manager changes the people, the duties or the working days",
      is_manager or (only_own_name and same_duties and after.has_workdays_of(before)),
    )
    proved require kept_department

    kept_days_off = tx.keeps_rule(
      "only a manager sets days off, and never their own",
      days_off.all_changes(before.days_off, (id, _, _) => is_manager and id != user_id),
    )
    proved require kept_days_off

    tx.guard_rule(
      "past days keep the days off that they had",
      days_off.all_changes(before.days_off, (_, was, now) => past(was, today) == past(now, today)),
    )

    kept_names = tx.keeps_rule(
      "no renaming or invitation gives someone a colleague's name",
      takes_no_name(before, after, tx),
    )
    proved require kept_names

    kept_days = tx.keeps_rule(
      "a request is never removed, and never gains days or changes hands",
      requests.all_changes(before.requests, (_, was, now) => is_within(was, now)),
    )
    proved require kept_days

    kept_roles = tx.keeps_rule(
      "people ask and withdraw for themselves, and another manager decides",
      requests.all_changes(
        before.requests,
        (_, was, now) => is_theirs_to_do(was, now, user_id, is_manager),
      ),
    )
    proved require kept_roles

    kept_deadline = tx.keeps_rule(
      "leave isn't asked for or approved once its first day has passed",
      requests.all_changes(before.requests, (_, was, now) => is_in_time(was, now, today)),
    )
    proved require kept_deadline

    kept_own_absence = tx.keeps_rule(
      "nobody records their own absence for a day more than 13 days ahead",
      requests.all_changes(
        before.requests,
        (_, was, now) => was is not none or not is_long_own_absence(now, user_id, today),
      ),
    )
    proved require kept_own_absence

    kept_notes = tx.keeps_rule(
      "only a manager adds to someone's notes",
      is_manager
        or notes.all_changes(before.notes, (_, was, now) => was is none and now?.owner == user_id),
    )
    proved require kept_notes

    // Whoever owns a request's notes can read them.
    kept_owner = tx.keeps_rule(
      "a request's notes belong to its person",
      notes.all_changes(
        before.notes,
        (id, _, now) => now is none or now?.owner == requests.get(id)?.person_id,
      ),
    )
    proved require kept_owner

    kept_answers = tx.keeps_rule(
      "nobody accepts or declines in someone else's name",
      stand_ins.all_changes(
        before.stand_ins,
        (shift, was, now) => shift.2 == user_id or not is_new_answer(was, now),
      ),
    )
    proved require kept_answers

    tx.guard_rule(
      "nobody takes back someone else's no",
      taken_back.all_changes(before.taken_back, (_, _, now) => now?.last()?.1 == user_id),
    )

    kept_questions = tx.keeps_rule(
      "a yes answers a question or an offer that's open",
      stand_ins.all_changes(
        before.stand_ins,
        (shift, was, now) => now is not some(:accepted | :booked)
          or was is some(:asked | :accepted | :booked)
          or (shift.0 >= today and before.offers.get((shift.0, shift.1))?.colleague_id == shift.2),
      ),
    )
    proved require kept_questions

    kept_bookings = tx.keeps_rule(
      "a booked stand-in can't decline",
      stand_ins.all_changes(before.stand_ins, (_, was, now) => was != :booked or now != :declined),
    )
    proved require kept_bookings

    kept_choice = tx.keeps_rule(
      "only a manager passes over a stand-in for someone else's request",
      is_manager
        or passed_over.all_changes(
          before.passed_over,
          (key, _, _) => requests.get(key.0)?.person_id == user_id,
        ),
    )
    proved require kept_choice

    kept_offers = tx.keeps_rule(
      "only its stand-in offers a booking, and to one colleague at a time",
      after.offers.all_changes(
        before.offers,
        (_, was, now) => now is none or (was is none and now?.stand_in_id == user_id),
      ),
    )
    proved require kept_offers

    tx.guard_rule("an offer ends when its booking does", offers_only_bookings(after))
    tx.guard_rule("nobody asks twice for the same day", asks_once(before, after))
    tx.guard_rule(
      "leave is approved only if every duty is then filled",
      approves_with_cover(before, after),
    )
    tx.guard_rule("a booking is kept while it's relied on", keeps_bookings(before, after))

    dates = touched_days(before, after)
    tx.guard_rule(
      "a booked stand-in is trained, at work, and the only one on their only duty",
      books_soundly(before, after, dates, after.today(tx.now)),
    )
    tx.guard_rule(
      "nobody is asked or counted on for their day off",
      spares_days_off(before, after, after.today(tx.now)),
    )
    tx.guard_rule(
      "only sickness, new days off, a leaver or a changed duty can open a gap",
      is_upheaval(before, after) or dates.all(date => opens_no_gap(before, after, date)),
    )
    tx.guard_rule(
      "nobody is moved off a duty until someone takes it over",
      dates.all(date => not after.is_workday(date) or after.empties_no_duty(before, date)),
    )

    // These are in cover_rules.stet. Only tests skip proofs, since package.stet forbids it.
    if not tx.skips_proof {
      proved require still_books_once(before, after)
      proved require still_books_the_able(before, after, tx.now)
      proved require still_spares_days_off(before, after, tx.now)
      proved require covers_what_it_approves(before, after)
      proved require keeps_needed_bookings(before, after)
      proved require keeps_days_covered(before, after)
      proved require opens_no_day_blocked_by_leave(before, after, tx.now)
      proved require keeps_past_days_off(before, after, tx.now)
      proved require keeps_days_coverable(before, after)
      proved require ends_stale_offers(after, tx.now)
    }
  }
}

// The days on which a stand-in's row has changed, or someone may be newly away.
fn touched_days(before: State, after: State) -> List<Date> {
  var dates = Set<Date>()
  _ = after.stand_ins.all_changes(before.stand_ins, ((date, _, _), _, _) => {
    dates.add(date)
    true
  })

  _ = after.requests.all_changes(before.requests, (_, _, now) => {
    if now is some(request) and request.is_away() {
      for date in request.first.through(request.last) { dates.add(date) }
    }

    true
  })

  dates.into_list()
}

fn past(history: List<DaysOff>?, today: Date) -> List<DaysOff> {
  (history else []).filter(it => it.first < today)
}

// An admin whom ADMIN_EMAIL adds makes their own row, and has to get in whatever names are taken.
// Someone whose invitation was withdrawn keeps their row, but has no account.
fn takes_no_name(before: State, after: State, tx: saved_state.Tx) -> Bool {
  after.people.all_changes(before.people, (id, was, now) => {
    key = name_key(now?.name else return true)
    if was is some(earlier) and name_key(earlier.name) == key { return true }
    if was is none and id == tx.user_id { return true }
    after.people.all().to_list().all(((other_id, other)) => {
      is_colleague = not other.has_left or tx.members.get(other_id) is not none
      other_id == id or not is_colleague or name_key(other.name) != key
    })
  })
}

// A lapsed request counts too, since a change of time zone can bring its first day back.
fn asks_once(before: State, after: State) -> Bool {
  after.requests.all_changes(before.requests, (_, was, now) => {
    request = now else return true
    if was is not none or request.status is not :pending { return true }
    own = after.requests.all_with_key(it => it.person, request.person_id).values()
    sharing_a_day = own.filter(other => other.first <= request.last and request.first <= other.last)
    sharing_a_day.count(other => other.status is :pending | :approved) == 1
  })
}

fn approves_with_cover(before: State, after: State) -> Bool {
  after.requests.all_changes(before.requests, (_, was, now) => {
    request = now else return true
    is_approval = request.status is :approved and was?.status != :approved
    not is_approval or after.workdays(request).all(date => after.is_staffed(date))
  })
}

// Past days are left as they were, even if someone who was booked then has since left.
fn books_soundly(before: State, after: State, touched: [Date], today: Date) -> Bool {
  var dates = Set.of(touched)
  if is_upheaval(before, after)
      or after.duties.size() < before.duties.size()
      or not after.has_days_off_of(before) {
    for (date, _, _) in after.stand_ins.all().from(today).keys() { dates.add(date) }
  }

  dates.into_list().all(date => date < today or after.has_sound_bookings(date))
}

// A no is remembered, even for what has since become a day off.
fn spares_days_off(before: State, after: State, today: Date) -> Bool {
  after.stand_ins.all_changes(before.stand_ins, (shift, _, _) => spares(after, shift, today))
    and after.days_off.all_changes(before.days_off, (person_id, _, _) => {
      shifts = after.stand_ins.all_with_key(it => it.person, person_id).keys()
      shifts.all(shift => spares(after, shift, today))
    })
}

fn spares(db: State, shift: Shift, today: Date) -> Bool {
  (date, _, person_id) = shift
  date < today
    or not db.is_off(date, person_id)
    or db.stand_ins.get(shift) is none | some(:declined)
}

fn keeps_bookings(before: State, after: State) -> Bool {
  after.stand_ins.all_changes(
    before.stand_ins,
    (shift, was, _) => was != :booked or not after.is_left_undone(shift),
  )
}

fn offers_only_bookings(db: State) -> Bool {
  db.offers.all().to_list().all((((date, duty_id), offer)) => {
    db.stand_ins.get((date, duty_id, offer.stand_in_id)) == :booked
  })
}

// A duty has been added or edited, or someone has left.
fn is_upheaval(before: State, after: State) -> Bool {
  not after.duties.all_changes(before.duties, (_, _, now) => now is none)
    or not after.people.all_changes(
      before.people,
      (_, was, now) => was?.has_left == true or now?.has_left != true,
    )
}

fn opens_no_gap(before: State, after: State, date: Date) -> Bool {
  has_new_sickness = after.requests
    .all_with_key(it => it.open_on, date)
    .to_list()
    .any(((id, request)) => request.status is :unplanned and not before.requests.has(id))
  has_same_people_off = after.days_off.all_changes(
    before.days_off,
    (id, _, _) => after.is_off(date, id) == before.is_off(date, id),
  )
  has_new_sickness
    or not has_same_people_off
    or not after.is_workday(date)
    or after.is_staffed(date)
    or not before.is_staffed(date)
}

fn is_within(was: Request?, now: Request?) -> Bool {
  earlier = was else return true
  later = now else return false
  later.person_id == earlier.person_id
    and later.first == earlier.first
    and later.last <= earlier.last
}

fn is_in_time(was: Request?, now: Request?, today: Date) -> Bool {
  request = now else return true
  was?.status == request.status
    or request.status is not (:pending | :approved)
    or request.first >= today
}

fn is_long_own_absence(now: Request?, user_id: Str, today: Date) -> Bool {
  now is some(request)
    and request.status is :unplanned
    and request.person_id == user_id
    and time.days_between(today, request.last) > 13
}

fn is_theirs_to_do(was: Request?, now: Request?, user_id: Str, is_manager: Bool) -> Bool {
  request = now else return true
  may_move(
    was?.status,
    request.status,
    is_own: request.person_id == user_id,
    is_manager: is_manager,
  )
}

// Who may take a request from one status to another. The first row that matches wins.
table may_move(from: Status?, to: Status, is_own: Bool, is_manager: Bool) -> Bool {
  none                              | :pending                  | true  | _    => true
  some(:pending)                    | :approved or :turned_down | false | true => true
  some(:pending) or some(:approved) | :withdrawn                | true  | _    => true
  some(:approved)                   | :approved                 | true  | _    => true  // They've come back early.
  none                              | :unplanned                | _     | true => true
  some(:unplanned)                  | :unplanned or :withdrawn  | _     | _    => is_own or is_manager
  _                                 | _                         | _     | _    => false
}

table is_new_answer(was: Reply?, now: Reply?) -> Bool {
  _                                | none or some(:asked)             => false
  some(:accepted) or some(:booked) | some(:accepted) or some(:booked) => false
  _                                | _                                => true
}
