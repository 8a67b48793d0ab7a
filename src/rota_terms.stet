// What the rules of cover mean for the saved rows, in the words that the proofs use. None of this
// is built into the program, and none of it uses an index, the planner or rota.stet.
part of state

// They have approved leave or a recorded absence on that day.
pub spec fn State.is_on_leave(self, date: Date, person_id: Text) -> Bool {
  any id: Text {
    @requests.row(id) is some(request)
      and request.person_id == person_id
      and request.status is :approved | :unplanned
      and request.first <= date <= request.last
  }
}

pub spec fn State.is_absent(self, date: Date, person_id: Text) -> Bool {
  @people.row(person_id)?.has_left == true or @is_on_leave(date, person_id)
}

pub spec fn State.can_do(self, date: Date, duty_id: Text, person_id: Text) -> Bool {
  @duties.row(duty_id) is some(duty)
    and (person_id == duty.holder_id or duty.trained_ids.has(person_id))
    and not @is_absent(date, person_id)
}

// `people` has a different available, trained person for each duty, in the order of their ids.
pub spec fn State.is_filled_by(self, date: Date, people: [Text]) -> Bool {
  people.size == @duties.entries().size and every i in 0..people.size {
    @can_do(date, @duties.entries()[i].0, people[i])
      and every j in 0..people.size { i == j or people[i] != people[j] }
  }
}
