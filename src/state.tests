// These tests break each rule on purpose. The mutations never do, so nothing else would notice if
// one were weakened or removed.
import ./office { march }

fn leave(person_id: Str, status: Status, first: Int = 10, last: Int = 10) -> Request {
  Request { person_id, first: march(first), last: march(last), status, made_at: Moment.epoch() }
}

// Ann is on the desk and Ed on the post, and Cy can do either. Both have asked for March 10.
fn sample() -> State {
  var db = State {}
  for name in ["ann", "cy", "ed"] { db.people.insert(name, Person { name }) }
  db.duties.insert("desk", Duty { name: "Desk", holder_id: "ann", trained_ids: ["cy"] })
  db.duties.insert("post", Duty { name: "Post", holder_id: "ed", trained_ids: ["cy"] })
  for name in ["ann", "ed"] { db.requests.insert(name, leave(name, :pending)) }
  db
}

const as_manager = Role.manager.rank()

// Returns whether the rules let `user_id` make this edit to the sample, on March 2.
fn is_allowed(user_id: Str, role: Int = 0, make_edit: fn(edit State)) -> Bool {
  is_allowed_from(sample(), user_id, role, make_edit)
}

fn is_allowed_from(before: State, user_id: Str, role: Int, make_edit: fn(edit State)) -> Bool {
  rule_broken_by(before, user_id, role, make_edit) is none
}

fn rule_broken_by(before: State, user_id: Str, role: Int, make_edit: fn(edit State)) -> Text? {
  var after = copy before, tx = saved_state.fake_tx(user_id, march(2).start_of_day(), role)
  make_edit(edit after)
  saved_state.run_rules(before, after, edit tx)
  tx.broken_rule.map(broken => Text(broken.text()))
}

test "only a manager changes who is in the department" {
  (ann, leaver) = (Person { name: "Annie" }, Person { name: "Ann", has_left: true })
  expect is_allowed("ann", db => db.people.put("ann", ann))
  expect not is_allowed("bo", db => db.people.put("ann", ann))
  expect not is_allowed("ann", db => db.people.put("ann", leaver))
  expect not is_allowed("zed", db => db.people.put("zed", ann))
  expect is_allowed("meg", as_manager, db => db.people.put("ann", leaver))
}

test "no renaming or invitation gives someone a colleague's name" {
  (id, name) = (each("cy", "new"), each("Ann", " ANN ", "Ann B"))
  expect is_allowed("meg", as_manager, db => db.people.put(id, Person { name }))
    == (name == "Ann B")
}

test "people who already share a name keep it" {
  var db = sample()
  db.people.put("cy", Person { name: "Ann" })
  kept = each(Person { name: "ANN" }, Person { name: "Ann", has_left: true })
  expect is_allowed_from(db, "meg", as_manager, next => next.people.put("cy", kept))
}

test "nobody takes back someone else's no" {
  user_id = each("cy", "ann")
  expect is_allowed(user_id, db => db.taken_back.put(march(10), [("desk", "cy")]))
    == (user_id == "cy")
}

test "only a manager changes the duties" {
  expect is_allowed("meg", as_manager, db => db.duties.remove("desk"))
  expect not is_allowed("ann", db => db.duties.remove("desk"))
}

test "only a manager changes the working days" {
  role = each(Role.employee, Role.manager)
  expect is_allowed("meg", role.rank(), db => { db.weekdays = [1] }) == (role is :manager)
  expect is_allowed("meg", role.rank(), db => db.closed_days.put(march(5), "Fair"))
    == (role is :manager)
}

test "today is the date in the department's time zone" {
  evening = time.parse("2027-03-01T20:00:00Z") else never
  expect State {}.today(evening).day == 1
  expect State { time_zone: "Asia/Tokyo" }.today(evening).day == 2
}

test "a request is never removed, and never gains days or changes hands" {
  expect not is_allowed("ann", db => db.requests.remove("ann"))
  changed = each(
    leave("ann", :turned_down, last: 11),
    leave("ann", :turned_down, first: 9),
    leave("cy", :turned_down),
  )
  expect not is_allowed("meg", as_manager, db => db.requests.put("ann", changed))
}

test "people ask and withdraw for themselves" {
  user_id = each("ann", "meg")
  (id, request) = each(("new", leave("ann", :pending, 12, 12)), ("ann", leave("ann", :withdrawn)))
  expect is_allowed(user_id, as_manager, db => db.requests.put(id, request)) == (user_id == "ann")
}

test "only a manager decides, and never their own request" {
  (user_id, role) = (each("ann", "meg"), each(0, as_manager))
  expect is_allowed(user_id, role, db => db.requests.put("ann", leave("ann", :turned_down)))
    == (user_id == "meg" and role == as_manager)
}

test "only a manager records an unplanned absence" {
  role = each(0, as_manager)
  expect is_allowed("ann", role, db => db.requests.put("new", leave("ann", :unplanned)))
    == (role == as_manager)
}

test "nobody records their own absence for a day more than 13 days ahead" {
  (user_id, last) = (each("cy", "meg"), each(15, 16))
  absence = leave("cy", :unplanned, 9, last)
  expect is_allowed(user_id, as_manager, db => db.requests.put("flu", absence))
    == (user_id == "meg" or last == 15)
}

test "a long absence can still be cut short by its person" {
  var db = sample()
  db.requests.put("flu", leave("cy", :unplanned, 1, 31))
  shorter = each(leave("cy", :unplanned, 1, 1), leave("cy", :unplanned, 1, 20))
  expect is_allowed_from(db, "cy", as_manager, next => next.requests.put("flu", shorter))
}

test "a closed request stays closed" {
  var closed = sample()
  closed.requests.put("cy", leave("cy", each(:withdrawn, :turned_down)))
  reopened = leave("cy", each(:pending, :approved))
  expect not is_allowed_from(
    closed,
    each("cy", "meg"),
    as_manager,
    db => db.requests.put("cy", reopened),
  )
}

test "leave isn't asked for or approved once its first day has passed" {
  first = each(1, 2)
  expect is_allowed("cy", db => db.requests.put("cy", leave("cy", :pending, first))) == (first == 2)
  var asked = sample()
  asked.requests.put("cy", leave("cy", :pending, first))
  expect is_allowed_from(
    asked,
    "meg",
    as_manager,
    db => db.requests.put("cy", leave("cy", :approved, first)),
  ) == (first == 2)
}

test "nobody asks twice for the same day" {
  expect not is_allowed("ann", db => db.requests.put("new", leave("ann", :pending, 8, 10)))
}

test "a lapsed request has to be closed before its days are asked for again" {
  var db = sample()
  status = each(Status.pending, Status.withdrawn)
  db.requests.put("lapsed", leave("cy", status, 1, 3))
  expect is_allowed_from(db, "cy", 0, next => next.requests.put("new", leave("cy", :pending, 3, 4)))
    == (status is :withdrawn)
}

test "only a manager adds to someone's notes" {
  notes = Private("ann", Notes { reply: "Enjoy!" })
  expect is_allowed("meg", as_manager, db => db.notes.put("ann", notes))
  expect not is_allowed("cy", db => db.notes.put("ann", notes))
}

test "a request's notes belong to its person" {
  notes = Private("cy", Notes { reply: "Get well soon" })
  expect not is_allowed("meg", as_manager, db => db.notes.put("ann", notes))
}

test "nobody is the usual holder of two duties" {
  holder_id = each("ann", "cy")
  expect sample().duties.has_conflict("phones", Duty { name: "Phones", holder_id })
    == (holder_id == "ann")
}

test "nobody both holds and shares a duty, or shares two" {
  var db = sample()
  db.duties.put("desk", Duty {
    name: "Desk",
    holder_id: "ann",
    trained_ids: ["cy"],
    partner_id: "cy",
  })

  (holder_id, partner_id) = (each("cy", "di"), each("cy", "ed", "flo"))
  phones = Duty { name: "Phones", holder_id, trained_ids: [partner_id], partner_id }
  expect db.duties.has_conflict("phones", phones) == (holder_id == "cy" or partner_id != "flo")
}

fn cy_on(duty_id: Str) -> Shift { (march(10), Text(duty_id), Text("cy")) }

test "nobody accepts or declines in someone else's name" {
  (user_id, reply) = (each("cy", "meg"), each(Reply.accepted, Reply.booked, Reply.declined))
  var asked = sample()
  asked.stand_ins.put(cy_on("desk"), :asked)
  expect is_allowed_from(asked, user_id, as_manager, db => db.stand_ins.put(cy_on("desk"), reply))
    == (user_id == "cy")
}

test "a yes answers a question or an offer that's open" {
  var db = sample()
  if each(false, true) { db.stand_ins.put(cy_on("desk"), :declined) }
  yes = each(Reply.accepted, Reply.booked)
  expect rule_broken_by(db, "cy", 0, next => next.stand_ins.put(cy_on("desk"), yes))
    == "a yes answers a question or an offer that's open"
}

test "a booked stand-in can't decline" {
  was = each(Reply.accepted, Reply.booked)
  var agreed = sample()
  agreed.stand_ins.put(cy_on("desk"), was)
  expect is_allowed_from(agreed, "cy", 0, db => db.stand_ins.put(cy_on("desk"), :declined))
    == (was is :accepted)
}

fn approve(edit db: State, person_id: Str, duty_id: Str) {
  db.requests.put(person_id, leave(person_id, :approved))
  db.stand_ins.put(cy_on(duty_id), :booked)
}

test "leave is approved only if every duty is then filled" {
  var db = sample()
  for duty_id in ["desk", "post"] { db.stand_ins.put(cy_on(duty_id), :accepted) }
  db.requests.put("cy", leave("cy", :pending))
  expect is_allowed_from(db, "meg", as_manager, next => approve(edit next, "ed", "post"))
  expect lacks_cover(db, "ed", "desk")

  // Now Cy would be on two duties, or on one while away.
  approve(edit db, "ann", "desk")
  expect lacks_cover(db, "ed", "post") and lacks_cover(db, "cy", "desk")
}

test "leave isn't approved on a day that already has a gap, or with only its first day covered" {
  var db = sample()
  db.stand_ins.put(cy_on("desk"), :accepted)
  db.requests.put("ann", leave("ann", :pending, 10, 11))
  expect rule_broken_by(db, "meg", as_manager, next => {
    next.requests.put("ann", leave("ann", :approved, 10, 11))
    next.stand_ins.put(cy_on("desk"), :booked)
  }) == "leave is approved only if every duty is then filled"

  db.requests.put("flu", leave("ed", :unplanned))
  expect lacks_cover(db, "ann", "desk")
}

test "a gap on its person's day off doesn't stop leave from being approved" {
  var db = sample()
  db.requests.put("flu", leave("ed", :unplanned))
  db.requests.put("cy", leave("cy", :pending, 10, 11))
  first = each(10, 11)
  db.days_off.put("cy", wednesdays_from(first))
  approved = leave("cy", :approved, 10, 11)
  expect is_allowed_from(db, "meg", as_manager, next => next.requests.put("cy", approved))
    == (first == 10)
}

fn lacks_cover(db: State, person_id: Str, duty_id: Str) -> Bool {
  rule_broken_by(db, "meg", as_manager, next => approve(edit next, person_id, duty_id))
    == "leave is approved only if every duty is then filled"
}

// Cy is booked for her desk.
fn with_anns_leave_approved() -> State {
  var db = sample()
  approve(edit db, "ann", "desk")
  db
}

test "a booking that's relied on is kept, whoever acts, and even on a day that has another gap" {
  var db = with_anns_leave_approved()
  if each(false, true) { db.requests.put("flu", leave("ed", :unplanned)) }
  (user_id, role) = (each("cy", "meg"), each(0, as_manager))
  expect not is_allowed_from(db, user_id, role, next => next.stand_ins.remove(cy_on("desk")))
  for reply in [Reply.asked, :accepted] {
    expect not is_allowed_from(db, user_id, role, next => next.stand_ins.put(cy_on("desk"), reply))
  }
}

type Fault = two_duties | two_stand_ins | sick | left | untrained | duty_removed

test "nobody is left booked twice, or while away, or for a duty that they can't do" {
  var db = with_anns_leave_approved()
  db.duties.put("desk", Duty { name: "Desk", holder_id: "ann", trained_ids: ["cy", "ed"] })
  ed_on_desk: Shift = (march(10), "desk", "ed")
  for shift in [cy_on("post"), ed_on_desk] { db.stand_ins.put(shift, :accepted) }
  for fault in Fault.all {
    expect rule_broken_by(db, "meg", as_manager, next => match fault {
      :two_duties => next.stand_ins.put(cy_on("post"), :booked)
      :two_stand_ins => next.stand_ins.put(ed_on_desk, :booked)
      :sick => next.requests.put("cold", leave("cy", :unplanned, 9, 11))
      :left => next.people.put("cy", Person { name: "Cy", has_left: true })
      :untrained => next.duties.put("desk", Duty { name: "Desk", holder_id: "ann" })
      :duty_removed => next.duties.remove("desk")
    }) == "a booked stand-in is trained, at work, and the only one on their only duty"
  }
}

test "a past booking doesn't stop its stand-in from leaving" {
  var db = sample()
  day = each(1, 2)
  db.stand_ins.put((march(day), "desk", "cy"), :booked)
  leaver = Person { name: "Cy", has_left: true }
  expect is_allowed_from(db, "meg", as_manager, next => next.people.put("cy", leaver)) == (day == 1)
}

type Release = holder_back | day_closed | duty_removed | untrained | sick | left | promoted

test "a booking ends when it isn't needed or can't be kept, or its stand-in's own duty is empty" {
  var db = with_anns_leave_approved()
  db.requests.put("flu", leave("ed", :unplanned))
  for release in Release.all {
    expect is_allowed_from(db, "ann", as_manager, next => {
      next.stand_ins.remove(cy_on("desk"))
      match release {
        :holder_back => next.requests.put("ann", leave("ann", :withdrawn))
        :day_closed => next.closed_days.put(march(10), "Fair")
        :duty_removed => next.duties.remove("desk")
        :untrained => next.duties.put("desk", Duty { name: "Desk", holder_id: "ann" })
        :sick => next.requests.put("cold", leave("cy", :unplanned))
        :left => next.people.put("cy", Person { name: "Cy", has_left: true })
        :promoted => next.duties.put("post", Duty { name: "Post", holder_id: "cy" })
      }
    })
  }
}

test "on a day that has a gap, nobody is moved off a duty until someone takes it over" {
  var db = with_anns_leave_approved()
  db.people.insert("di", Person { name: "di" })
  db.duties.put("desk", Duty { name: "Desk", holder_id: "ann", trained_ids: ["cy", "di"] })
  db.requests.put("flu", leave("ed", :unplanned))
  di_on_desk: Shift = (march(10), "desk", "di")
  for shift in [cy_on("post"), di_on_desk] { db.stand_ins.put(shift, :accepted) }
  is_taken_over = each(false, true)
  expect is_allowed_from(db, "meg", as_manager, next => {
    next.stand_ins.remove(cy_on("desk"))
    next.stand_ins.put(cy_on("post"), :booked)
    if is_taken_over { next.stand_ins.put(di_on_desk, :booked) }
  }) == is_taken_over
}

test "a stand-in who leaves their own duty empty opens a gap, even if they're a manager" {
  var db = with_anns_leave_approved()
  db.duties.put("desk", Duty { name: "Desk", holder_id: "ann", trained_ids: ["cy", "ed"] })
  db.stand_ins.put((march(10), "desk", "ed"), :asked)
  expect rule_broken_by(db, "ed", each(0, as_manager), next => {
    next.stand_ins.remove(cy_on("desk"))
    next.stand_ins.put((march(10), "desk", "ed"), :booked)
  }) == "only sickness, new days off, a leaver or a changed duty can open a gap"
}

test "sickness excuses a gap only on its own days" {
  var db = sample()
  db.duties.put("desk", Duty { name: "Desk", holder_id: "ann", trained_ids: ["ed"] })
  db.stand_ins.put((march(10), "desk", "ed"), :asked)
  day = each(9, 10)
  broken = rule_broken_by(db, "ed", as_manager, next => {
    next.requests.put("flu", leave("ann", :unplanned, day, day))
    next.stand_ins.put((march(10), "desk", "ed"), :booked)
  })

  expect broken
    == if day == 10 {
      "nobody is moved off a duty until someone takes it over"
    } else {
      "only sickness, new days off, a leaver or a changed duty can open a gap"
    }

  expect is_allowed("ed", as_manager, next => next.requests.put("flu", leave("ann", :unplanned)))
}

// Other rules refuse this change too, so this asks just the one about gaps.
test "a gap is noticed on a day when no stand-in's row has changed" {
  before = sample()
  var after = copy before
  after.requests.put("ann", leave("ann", :approved))
  expect touched_days(before, after) == [march(10)]
  expect not is_upheaval(before, after) and not opens_no_gap(before, after, march(10))
}

test "only a manager passes over a stand-in for someone else's request" {
  (user_id, role) = (each("ann", "ed"), each(0, as_manager))
  expect is_allowed(user_id, role, db => db.passed_over.put(("ann", "cy"), Moment.epoch()))
    == (user_id == "ann" or role == as_manager)
}

// March 10 is a Wednesday.
fn wednesdays_from(day: Int) -> List<DaysOff> { [DaysOff { first: march(day), weekdays: [3] }] }

test "only a manager sets days off, and never their own" {
  (user_id, role) = (each("cy", "meg"), each(0, as_manager))
  expect is_allowed(user_id, role, db => db.days_off.put("cy", wednesdays_from(2)))
    == (user_id == "meg" and role == as_manager)
}

test "past days keep the days off that they had" {
  first = each(1, 2)
  expect is_allowed("meg", as_manager, db => db.days_off.put("cy", wednesdays_from(first)))
    == (first == 2)
  var part_time = sample()
  part_time.days_off.put("cy", wednesdays_from(first))
  expect is_allowed_from(part_time, "meg", as_manager, db => db.days_off.remove("cy"))
    == (first == 2)
}

test "nobody is asked on their day off, or is left with a question or a yes for it" {
  var db = sample()
  db.days_off.put("cy", wednesdays_from(2))
  expect rule_broken_by(db, "ann", 0, next => next.stand_ins.put(cy_on("desk"), :asked))
    == "nobody is asked or counted on for their day off"

  db = sample()
  reply = each(Reply.asked, Reply.declined, Reply.accepted, Reply.booked)
  db.stand_ins.put(cy_on("desk"), reply)
  expect is_allowed_from(db, "meg", as_manager, next => next.days_off.put("cy", wednesdays_from(2)))
    == (reply is :declined)
}

test "new days off excuse a gap only on their own days" {
  var db = sample()
  db.duties.put("desk", Duty { name: "Desk", holder_id: "ann", trained_ids: ["ed"] })
  db.stand_ins.put((march(10), "desk", "ed"), :booked)
  first = each(10, 11)
  var after = copy db
  after.days_off.put("cy", wednesdays_from(first))
  expect opens_no_gap(sample(), after, march(10)) == (first == 10)
}

test "a partner's leave needs cover just on the holder's days off, and they aren't booked then" {
  var db = sample()
  desk = Duty { name: "Desk", holder_id: "ann", trained_ids: ["cy"], partner_id: "cy" }
  db.duties.put("desk", desk)
  db.requests.put("cy", leave("cy", :pending))
  db.stand_ins.put(cy_on("desk"), :accepted)
  first = each(10, 11)
  db.days_off.put("ann", wednesdays_from(first))
  expect db.is_staffed(march(10))
  expect is_allowed_from(
    db,
    "meg",
    as_manager,
    next => next.requests.put("cy", leave("cy", :approved)),
  ) == (first == 11)
  db.stand_ins.put(cy_on("desk"), :booked)
  expect db.has_sound_bookings(march(10)) == (first == 11)
}

// ## Offers

const desk_day: (Date, Text) = (Date.of(2027, 3, 10) else never, "desk")

// Cy is booked for the desk, and Di could do it too.
fn with_di_trained() -> State {
  var db = with_anns_leave_approved()
  db.people.insert("di", Person { name: "di" })
  db.duties.put("desk", Duty { name: "Desk", holder_id: "ann", trained_ids: ["cy", "di"] })
  db
}

fn offer_to(colleague_id: Str) -> Offer { Offer { stand_in_id: "cy", colleague_id } }

test "only its stand-in offers a booking, and to one colleague at a time" {
  var db = with_di_trained()
  (user_id, is_second) = (each("cy", "di", "meg"), each(false, true))
  if is_second { db.offers.put(desk_day, offer_to("ed")) }
  expect is_allowed_from(db, user_id, as_manager, next => next.offers.put(desk_day, offer_to("di")))
    == (user_id == "cy" and not is_second)
}

test "an offer ends when its booking does" {
  var db = with_di_trained()
  db.offers.put(desk_day, offer_to("di"))
  expect offers_only_bookings(db)
  db.stand_ins.put(cy_on("desk"), :accepted)
  expect not offers_only_bookings(db)
}

test "nobody takes over a booked day without their own yes, to an offer that names them" {
  var db = with_di_trained()
  (user_id, offered_to) = (each("cy", "di", "meg"), each("di", "ed", ""))
  if not offered_to.is_empty() { db.offers.put(desk_day, offer_to(offered_to)) }
  expect is_allowed_from(db, user_id, as_manager, next => {
    next.offers.remove(desk_day)
    next.stand_ins.remove(cy_on("desk"))
    next.stand_ins.put((march(10), "desk", "di"), :booked)
  }) == (user_id == "di" and offered_to == "di")
}
