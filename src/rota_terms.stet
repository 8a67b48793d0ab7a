// What the rules of cover mean for the saved rows, in the words that the proofs use. None of this
// is built into the program, and none of it uses an index, the planner or rota.stet.
part of state

// They have approved leave or a recorded absence on that day.
pub spec fn State.is_on_leave(self, date: Date, person_id: Text) -> Bool {
  any id: Text {
    @requests.row(id) is some(request)
      and request.person_id == person_id
      and request.status is :approved | :unplanned
      and request.first <= date <= request.last
  }
}

pub spec fn State.is_absent(self, date: Date, person_id: Text) -> Bool {
  @people.row(person_id)?.has_left == true
    or @is_off(date, person_id)
    or @is_on_leave(date, person_id)
}

// Rule 8. Wherever a term below speaks of a duty's holder, it means this person.
pub spec fn State.usual_holder(self, date: Date, duty: Duty) -> Text {
  if @is_off(date, duty.holder_id) { duty.partner_id else duty.holder_id } else { duty.holder_id }
}

pub spec fn State.holds(self, date: Date, duty_id: Text, person_id: Text) -> Bool {
  @duties.row(duty_id) is some(duty) and @usual_holder(date, duty) == person_id
}

pub spec fn State.can_do(self, date: Date, duty_id: Text, person_id: Text) -> Bool {
  @duties.row(duty_id) is some(duty)
    and (person_id == duty.holder_id or duty.trained_ids.has(person_id))
    and not @is_absent(date, person_id)
}

// `people` has a different available, trained person for each duty, in the order of their ids.
pub spec fn State.is_filled_by(self, date: Date, people: [Text]) -> Bool {
  people.size == @duties.entries().size and every i in 0..people.size {
    @can_do(date, @duties.entries()[i].0, people[i])
      and every j in 0..people.size { i == j or people[i] != people[j] }
  }
}

// Each of them is also the duty's holder, or has said yes to it.
pub spec fn State.is_covered_by(self, date: Date, people: [Text]) -> Bool {
  @is_filled_by(date, people) and every i in 0..people.size {
    people[i] == @usual_holder(date, @duties.entries()[i].1)
      or @stand_ins.row((date, @duties.entries()[i].0, people[i])) is some(:accepted | :booked)
  }
}

// The others who have agreed can fill every duty without this person.
pub spec fn State.can_spare(self, date: Date, person_id: Text) -> Bool {
  any people: List<Text> { @is_covered_by(date, people) and not people.has(person_id) }
}

// Rule 4. The staff could fill every duty, but not without someone who has approved leave that day.
// Unplanned absences play no part in this.
pub spec fn State.is_blocked_by_leave(self, date: Date) -> Bool {
  any people: List<Text> { @is_staffed_by(date, people) } and every people: List<Text> {
    if @is_staffed_by(date, people) {
      any person_id in people { @has_approved_leave(date, person_id) }
    }
  }
}

// Rule 17. The day isn't uncoverable, leaving unplanned absences aside.
pub spec fn State.can_be_filled(self, date: Date) -> Bool {
  any people: List<Text> { @can_rely_on(date, people) }
}

pub spec fn State.can_rely_on(self, date: Date, people: [Text]) -> Bool {
  @is_staffed_by(date, people)
    and every person_id in people { not @has_approved_leave(date, person_id) }
}

// `people` has a different trained person for each duty, and none of them has left or is off.
pub spec fn State.is_staffed_by(self, date: Date, people: [Text]) -> Bool {
  duties = @duties.entries()
  people.size == duties.size and every i in 0..people.size {
    (people[i] == duties[i].1.holder_id or duties[i].1.trained_ids.has(people[i]))
      and @people.row(people[i])?.has_left != true
      and not @is_off(date, people[i])
      and every j in 0..people.size { i == j or people[i] != people[j] }
  }
}

pub spec fn State.has_approved_leave(self, date: Date, person_id: Text) -> Bool {
  any id: Text {
    @has_leave(id, :approved, date) and @requests.row(id)?.person_id == person_id
  }
}

pub spec fn State.is_booked(self, date: Date, duty_id: Text, person_id: Text) -> Bool {
  @stand_ins.row((date, duty_id, person_id)) == :booked
}

// A duty falls to whoever is booked for it, or else to its holder.
pub spec fn State.falls_to(self, date: Date, duty_id: Text, person_id: Text) -> Bool {
  @duties.row(duty_id) is some(duty)
    and (@is_booked(date, duty_id, person_id)
      or (person_id == @usual_holder(date, duty)
        and every other: Text { not @is_booked(date, duty_id, other) }))
}

// Rules 4 and 7. Every duty falls to someone who is trained, at work and on no other.
pub spec fn State.is_covered(self, date: Date) -> Bool {
  every duty_id: Text, person_id: Text {
    if @falls_to(date, duty_id, person_id) {
      @can_do(date, duty_id, person_id)
        and every other: Text { other == duty_id or not @falls_to(date, other, person_id) }
    }
  }
}

// Rule 1. No two of the day's bookings are for the same person, or for the same duty.
pub spec fn State.books_once(self, date: Date) -> Bool {
  every duty_id: Text, person_id: Text, other: Text {
    if @is_booked(date, duty_id, person_id) {
      (other == duty_id or not @is_booked(date, other, person_id))
        and (other == person_id or not @is_booked(date, duty_id, other))
    }
  }
}

// Rule 2. Everyone who is booked that day is trained for the duty, and at work.
pub spec fn State.books_the_able(self, date: Date) -> Bool {
  every duty_id: Text, person_id: Text {
    if @is_booked(date, duty_id, person_id) { @can_do(date, duty_id, person_id) }
  }
}

// Rule 2. The person has an open question about one of their days off.
pub spec fn State.asks_on_day_off(self, shift: Shift) -> Bool {
  @stand_ins.row(shift) == :asked and @is_off(shift.0, shift.2)
}

// Rule 6. On a working day the duty has nobody, though this person could do it and has no other.
pub spec fn State.is_deserted_by(self, date: Date, duty_id: Text, person_id: Text) -> Bool {
  @is_workday(date)
    and @duties.row(duty_id) is some(duty)
    and every other: Text { not @is_booked(date, duty_id, other) }
    and (@is_absent(date, @usual_holder(date, duty))
      or any other: Text { @is_booked(date, other, @usual_holder(date, duty)) })
    and @can_do(date, duty_id, person_id)
    and every other: Text { not @falls_to(date, other, person_id) }
}

pub spec fn State.keeps_bookings_of(self, earlier: State, date: Date) -> Bool {
  every duty_id: Text, person_id: Text {
    if earlier.is_booked(date, duty_id, person_id) { not @is_deserted_by(date, duty_id, person_id) }
  }
}

// The person would be on the duty, if the day's bookings were those in `rota`. A booking counts
// only if it can be kept, and a holder is on their own duty unless it or they are booked.
pub spec fn State.would_have_on(
  self,
  rota: State,
  date: Date,
  duty_id: Text,
  person_id: Text,
) -> Bool {
  @would_keep(rota, date, duty_id, person_id)
    or (@holds(date, duty_id, person_id) and not @is_absent(date, person_id) and every other: Text {
      not @would_keep(rota, date, duty_id, other) and not @would_keep(rota, date, other, person_id)
    })
}

pub spec fn State.would_keep(
  self,
  rota: State,
  date: Date,
  duty_id: Text,
  person_id: Text,
) -> Bool {
  rota.is_booked(date, duty_id, person_id)
    and @can_do(date, duty_id, person_id)
    and not @holds(date, duty_id, person_id)
}

pub spec fn State.would_fill(self, rota: State, date: Date, duty_id: Text) -> Bool {
  any person_id: Text { @would_have_on(rota, date, duty_id, person_id) }
}

// Rule 6. Each duty that the earlier bookings would still fill is filled, unless its stand-in has
// been sent back.
pub spec fn State.fills_as_much_as(self, earlier: State, date: Date) -> Bool {
  opaque

  not @is_workday(date) or any sent_back: List<Text> {
    @sends_back(earlier, date, sent_back)
      and every duty_id: Text { @keeps_filled(earlier, date, duty_id, sent_back) }
  }
}

pub spec fn State.keeps_filled(
  self,
  earlier: State,
  date: Date,
  duty_id: Text,
  sent_back: [Text],
) -> Bool {
  if @would_fill(earlier, date, duty_id) {
    @would_fill(self, date, duty_id)
      or any person_id in sent_back { @would_have_on(earlier, date, duty_id, person_id) }
  }
}

// Each of these people is on their own duty, which would have had nobody, or one of them.
pub spec fn State.sends_back(self, earlier: State, date: Date, people: [Text]) -> Bool {
  every person_id in people {
    any own_id: Text {
      @holds(date, own_id, person_id)
        and @would_have_on(self, date, own_id, person_id)
        and if @would_fill(earlier, date, own_id) {
          any other in people { @would_have_on(earlier, date, own_id, other) }
        }
    }
  }
}
