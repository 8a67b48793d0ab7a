// Why the bookings that are saved from a plan keep the rules. None of this is built into the
// program.
part of replanning

spec fn changes_only_stand_ins(before: State, after: State) -> Bool {
  identical(after, State { ..before, stand_ins: after.stand_ins })
}

spec fn changes_only_day(before: State, after: State, date: Date) -> Bool {
  every shift: Shift {
    shift.0 == date or after.stand_ins.row(shift) == before.stand_ins.row(shift)
  }
}

spec fn has_same_bookings(before: State, after: State, date: Date) -> Bool {
  every duty_id: Text, person_id: Text {
    after.is_booked(date, duty_id, person_id) == before.is_booked(date, duty_id, person_id)
  }
}

// Only these shifts have changed, and none of them to a no.
spec fn changes_only(before: State, after: State, shifts: [Shift]) -> Bool {
  changes_only_stand_ins(before, after) and every shift: Shift {
    after.stand_ins.row(shift) == before.stand_ins.row(shift)
      or (shifts.has(shift) and after.stand_ins.row(shift) != :declined)
  }
}

// No two share just a duty, or just a person.
spec fn are_apart(shifts: [Shift]) -> Bool {
  every a in shifts {
    every b in shifts { (a.1 == b.1) == (a.2 == b.2) }
  }
}

// ## One round of booking

// A shift is booked just when the plan calls for that.
spec fn follows(facts: Day, posts: [Post], booked: [Shift], shift: Shift, is_booked: Bool) -> Bool {
  (not is_booked or any i in 0..facts.needs.size { facts.needs[i].duty_id == shift.1 })
    and every i in 0..facts.needs.size {
      facts.needs[i].duty_id != shift.1
        or is_booked == facts.books(posts, i, shift.2, booked.has(shift))
    }
}

// `after` has the bookings that one round makes from a sound plan of the day in `before`.
spec fn is_round(
  before: State,
  after: State,
  date: Date,
  facts: Day,
  posts: [Post],
  booked: [Shift],
) -> Bool {
  schedule.describes(facts, before, date)
    and facts.has_sound_posts(posts)
    and changes_only_stand_ins(before, after)
    and every duty_id: Text, person_id: Text {
      if after.is_booked(date, duty_id, person_id) { after.duties.row(duty_id) is not none }
    }
    and every i in 0..facts.needs.size {
      every person_id: Text {
        after.is_booked(date, facts.needs[i].duty_id, person_id)
          == facts.books(posts, i, person_id, booked.has((date, facts.needs[i].duty_id, person_id)))
      }
    }
}

proof fn round_books_the_able(
  before: State,
  after: State,
  date: Date,
  facts: Day,
  posts: [Post],
  booked: [Shift],
) {
  require is_round(before, after, date, facts, posts, booked)
  claim after.books_the_able(date)
}

proof fn round_books_once(
  before: State,
  after: State,
  date: Date,
  facts: Day,
  posts: [Post],
  booked: [Shift],
) {
  require is_round(before, after, date, facts, posts, booked)
  claim if are_apart(booked) { after.books_once(date) }
}

proof fn round_keeps_bookings(
  before: State,
  after: State,
  date: Date,
  facts: Day,
  posts: [Post],
  booked: [Shift],
) {
  require is_round(before, after, date, facts, posts, booked)
  claim every shift in booked {
    shift.0 != date or not after.is_deserted_by(date, shift.1, shift.2)
  }

  prove every i in 0..posts.size {
    if posts[i].is_settled() and posts[i].person_id is some(person_id) {
      after.falls_to(date, facts.needs[i].duty_id, person_id)
        and not after.is_absent(date, person_id)
        and every other: Text {
          other == facts.needs[i].duty_id or not after.is_booked(date, other, person_id)
        }
    }
  }

  prove every i in 0..posts.size {
    every person_id: Text {
      if booked.has((date, facts.needs[i].duty_id, person_id)) {
        not after.is_deserted_by(date, facts.needs[i].duty_id, person_id)
      }
    }
  } by {
    cases posts[i].is_settled()
  }
}

proof fn round_covers(
  before: State,
  after: State,
  date: Date,
  facts: Day,
  posts: [Post],
  booked: [Shift],
) {
  require is_round(before, after, date, facts, posts, booked)
  claim if every post in posts { post.is_settled() } { after.is_covered(date) }
}

spec fn has_bookings(db: State, date: Date, booked: [Shift]) -> Bool {
  every duty_id: Text, person_id: Text {
    db.is_booked(date, duty_id, person_id) == booked.has((date, duty_id, person_id))
  }
}

// `earlier` has the bookings that the day began with, from which `rota` was worked out.
proof fn round_fills_as_much(
  earlier: State,
  before: State,
  after: State,
  date: Date,
  facts: Day,
  posts: [Post],
  booked: [Shift],
  keys: [(Text, Text)],
  rota: [Text?],
  sent_back: List<Text>,
) {
  require is_round(before, after, date, facts, posts, booked)
    and has_bookings(earlier, date, booked)
  require every key: (Text, Text) { keys.has(key) == booked.has((date, key.0, key.1)) }
  require facts.is_rota(rota, keys) and facts.sends_back(posts, rota, sent_back)
  require cover.empties_no_duty(posts, rota, sent_back) and sent_back.size <= Size.max_items()
  claim after.fills_as_much_as(earlier, date)

  needs = facts.needs
  prove every i in 0..needs.size {
    every person_id: Text {
      after.would_keep(earlier, date, needs[i].duty_id, person_id)
        == facts.can_keep(keys, needs[i], person_id)
    }
  }

  prove every i in 0..needs.size {
    every person_id: Text {
      after.would_have_on(earlier, date, needs[i].duty_id, person_id)
        == facts.is_on(keys, i, person_id)
    }
  }

  prove every i in 0..needs.size {
    after.would_fill(earlier, date, needs[i].duty_id) == (rota[i] is not none)
  }

  // Whoever has a firm post is booked for no other duty, and so is on it.
  prove every i in 0..needs.size {
    every other: Text {
      if posts[i].is_settled() and posts[i].person_id is some(person_id) {
        not after.is_booked(date, other, person_id)
          or (other == needs[i].duty_id and person_id != needs[i].holder_id)
      }
    }
  }

  prove every i in 0..needs.size {
    if posts[i].is_settled() and posts[i].person_id is some(person_id) {
      after.would_have_on(after, date, needs[i].duty_id, person_id)
    }
  }

  prove after.sends_back(earlier, date, sent_back)
  prove every i in 0..needs.size {
    after.keeps_filled(earlier, date, needs[i].duty_id, sent_back)
  } by {
    if rota[i] is some(person_id) and not posts[i].is_settled() and has_no_post(posts, person_id) {
      stays_put(earlier, before, after, date, facts, posts, booked, i, person_id)
    }
  }

  prove every duty_id: Text { after.keeps_filled(earlier, date, duty_id, sent_back) }
}

spec fn has_no_post(posts: [Post], person_id: Text) -> Bool {
  every i in 0..posts.size { not posts[i].is_settled() or posts[i].person_id != person_id }
}

// Someone who is neither moved nor replaced is still on their duty.
proof fn stays_put(
  earlier: State,
  before: State,
  after: State,
  date: Date,
  facts: Day,
  posts: [Post],
  booked: [Shift],
  i: Int,
  person_id: Text,
) {
  require is_round(before, after, date, facts, posts, booked)
    and has_bookings(earlier, date, booked)
  require 0 <= i < posts.size and not posts[i].is_settled() and has_no_post(posts, person_id)
  require after.would_have_on(earlier, date, facts.needs[i].duty_id, person_id)
  claim after.would_have_on(after, date, facts.needs[i].duty_id, person_id)

  prove every j in 0..posts.size {
    if after.is_booked(date, facts.needs[j].duty_id, person_id) {
      earlier.is_booked(date, facts.needs[j].duty_id, person_id)
    }
  }

  prove every duty_id: Text {
    if after.is_booked(date, duty_id, person_id) { earlier.is_booked(date, duty_id, person_id) }
  }
}

// On a covered day, those to whom the duties fall are an assignment that everyone has agreed to.
proof fn covered_day_has_an_assignment(db: State, date: Date, facts: Day) {
  require schedule.describes(facts, db, date) and facts.needs.size <= Size.max_items()
  claim if db.is_covered(date) {
    any people: List<Text> { facts.is_covered_by(people) }
  }

  if db.is_covered(date) {
    people = facts.needs.map(need => person_on(db, date, need))
    prove every i in 0..people.size { db.falls_to(date, facts.needs[i].duty_id, people[i]) }
    prove facts.is_covered_by(people)
  }
}

spec fn person_on(db: State, date: Date, need: Need) -> Text {
  need.trained_ids.first_where(id => db.is_booked(date, need.duty_id, id)) else need.holder_id
}

// ## From one day to many

spec fn has_same_yeses(a: State, b: State, date: Date) -> Bool {
  changes_only_stand_ins(a, b) and every shift: Shift {
    if shift.0 == date and (has_said_yes(a, shift) or has_said_yes(b, shift)) {
      a.stand_ins.row(shift) == b.stand_ins.row(shift)
    }
  }
}

spec fn has_said_yes(db: State, shift: Shift) -> Bool {
  db.stand_ins.row(shift) is some(:accepted | :booked)
}

// The rules about a day depend on no stand-in's row but its own yeses.
proof fn only_yeses_count(a: State, b: State, date: Date) {
  require has_same_yeses(a, b, date)
  claim a.books_once(date) == b.books_once(date)
  claim a.books_the_able(date) == b.books_the_able(date)
  claim a.is_covered(date) == b.is_covered(date)
  claim has_agreed_cover(a, date) == has_agreed_cover(b, date)
  claim a.is_workday(date) == b.is_workday(date)
  claim has_same_bookings(a, b, date)
  claim every duty_id: Text, person_id: Text {
    a.is_deserted_by(date, duty_id, person_id) == b.is_deserted_by(date, duty_id, person_id)
  }
}

// Whether as much is filled depends on no stand-in's row but the day's bookings.
proof fn only_bookings_fill(earlier_a: State, a: State, earlier_b: State, b: State, date: Date) {
  require has_same_bookings(earlier_a, earlier_b, date) and a.fills_as_much_as(earlier_a, date)
  require changes_only_stand_ins(a, b) and has_same_bookings(a, b, date)
  claim b.fills_as_much_as(earlier_b, date)

  only_bookings_place(earlier_a, a, earlier_b, b, date)
  only_bookings_place(a, a, b, b, date)
  prove every people: List<Text> {
    a.sends_back(earlier_a, date, people) == b.sends_back(earlier_b, date, people)
  }

  prove every duty_id: Text, people: List<Text> {
    a.keeps_filled(earlier_a, date, duty_id, people)
      == b.keeps_filled(earlier_b, date, duty_id, people)
  }
}

proof fn same_bookings_fill_as_much(db: State, date: Date) {
  claim db.fills_as_much_as(db, date)

  prove db.sends_back(db, date, List<Text>())
}

proof fn only_bookings_place(rota_a: State, a: State, rota_b: State, b: State, date: Date) {
  require changes_only_stand_ins(a, b) and has_same_bookings(rota_a, rota_b, date)
  claim every duty_id: Text, person_id: Text {
    a.would_have_on(rota_a, date, duty_id, person_id)
      == b.would_have_on(rota_b, date, duty_id, person_id)
  }

  claim every duty_id: Text {
    a.would_fill(rota_a, date, duty_id) == b.would_fill(rota_b, date, duty_id)
  }

  prove every duty_id: Text, person_id: Text {
    a.would_keep(rota_a, date, duty_id, person_id) == b.would_keep(rota_b, date, duty_id, person_id)
  }
}

// A day has been planned again if it's done, and is otherwise as it was.
spec fn has_reached(start: State, now: State, date: Date, is_done: Bool) -> Bool {
  opaque

  if is_done { is_replanned(start, now, date) } else { has_same_yeses(start, now, date) }
}

proof fn one_more_day(
  start: State,
  was: State,
  now: State,
  planned: Date,
  date: Date,
  is_done: Bool,
) {
  require changes_only_stand_ins(start, was) and changes_only_stand_ins(was, now)
  require changes_only_day(was, now, planned) and is_replanned(was, now, planned)
  require has_reached(start, was, date, is_done) and not (is_done and date == planned)
  claim has_reached(start, now, date, is_done or date == planned)

  if date == planned {
    only_yeses_count(start, was, date)
    only_bookings_fill(was, now, start, now, date)
  } else {
    only_yeses_count(was, now, date)
    if is_done { only_bookings_fill(start, was, start, now, date) }
  }
}

proof fn no_day_is_worse(start: State, now: State, date: Date, is_done: Bool) {
  require has_reached(start, now, date, is_done)
  claim is_no_worse(start, now, date)

  if not is_done {
    only_yeses_count(start, now, date)
    same_bookings_fill_as_much(now, date)
    only_bookings_fill(now, now, start, now, date)
  }
}
