// These tests break each rule in `State.rules` on purpose. The mutations never do, so nothing else
// would notice if a rule were weakened or removed. The same works for a rule that you add.

// Returns whether the rules let `user_id` make this edit, starting from a State in which Ann has
// one duty.
fn is_allowed(user_id: Str, role: Int = 0, make_edit: fn(edit State)) -> Bool {
  var before = State {}
  before.duties.insert("desk", Duty { name: "Desk", holder_id: "ann" })
  var after = copy before, tx = saved_state.fake_tx(user_id, Moment.epoch(), role)
  make_edit(edit after)
  saved_state.run_rules(before, after, edit tx)
  tx.broken_rule is none  // It's an Error, whose text() is the rule's message, or else its name.
}

test "only a manager changes who is in the department" {
  (ann, leaver) = (Person { name: "Annie" }, Person { name: "Ann", has_left: true })
  expect is_allowed("ann", current => current.people.put("ann", ann))
  expect not is_allowed("bo", current => current.people.put("ann", ann))
  expect not is_allowed("ann", current => current.people.put("ann", leaver))
  expect is_allowed("meg", Role.manager.rank(), current => current.people.put("ann", leaver))
}

test "only a manager changes the duties" {
  expect is_allowed("meg", Role.manager.rank(), current => current.duties.remove("desk"))
  expect not is_allowed("ann", current => current.duties.remove("desk"))
}

test "only a manager changes the working days" {
  role = each(Role.employee, Role.manager)
  expect is_allowed("meg", role.rank(), current => { current.weekdays = [1] }) == (role is :manager)
  expect is_allowed(
    "meg",
    role.rank(),
    current => current.closed_days.put(time.date(Moment.epoch()), "Fair"),
  ) == (role is :manager)
}

test "today is the date in the department's time zone" {
  evening = time.parse("2027-03-01T20:00:00Z") else never
  expect State {}.today(evening).day == 1
  expect State { time_zone: "Asia/Tokyo" }.today(evening).day == 2
}
