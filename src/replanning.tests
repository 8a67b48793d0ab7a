// The random stories in stories/ test replanning through the server.
import ./office { march }

test calls_for_another_round {
  3, 2, 3 => true   // Someone has been let off.
  2, 2, 2 => false  // Nobody else has.
  2, 3, 2 => true   // Their booking has been given back.
  3, 2, 2 => false  // They've been let off again.
  1, 0, 1 => false  // Nobody is left.
}

// While Meg is booked, the plan puts her on her own duty. Once she isn't, it asks her to move,
// which would have let her keep the booking. She mustn't be left both booked and shown on her own
// duty.
test "someone who is sent back to their own duty isn't left booked for another" {
  var db = State {}
  for name in ["bo", "cy", "gus", "meg"] { db.people.insert(name, state.Person { name }) }
  db.duties.insert("post", state.Duty { name: "Post", holder_id: "meg", trained_ids: ["bo"] })
  vacancies: [(Text, List<Text>)] = [
    ("payroll", ["meg"]),
    ("phones", ["cy", "meg"]),
    ("reception", ["bo"]),
    ("stores", ["gus"]),
  ]
  for (name, trained_ids) in vacancies {
    db.people.insert(name, state.Person { name, has_left: true })
    db.duties.insert(name, state.Duty { name, holder_id: name, trained_ids })
  }

  db.stand_ins.put((march(2), "phones", "meg"), :booked)
  if each(false, true) { db.stand_ins.put((march(2), "stores", "gus"), :booked) }
  replan_day(edit db, march(2), march(1))
  expect not db.stand_ins.has((march(2), "phones", "meg"))
  expect db.stand_ins.get((march(2), "payroll", "meg")) == :asked
}

test "when the last of a chain of stand-ins can't be replaced, the holders all go back at once" {
  var db = State {}
  for name in ["ann", "bo", "cy", "ed"] {
    db.people.insert(name, state.Person { name, has_left: name is "bo" | "cy" })
  }

  for (name, holder_id, stand_in) in [
    ("payroll", "bo", "ann"), ("reception", "ann", "ed"), ("post", "ed", "cy"),
  ] {
    db.duties.insert(name, state.Duty { name, holder_id, trained_ids: [stand_in] })
    db.stand_ins.put((march(2), name, stand_in), :booked)
  }

  replan_day(edit db, march(2), march(1))
  expect db.stand_ins.size() == 0
}
