// Terms and a lemma for the proofs of a plan. None of this is built into the program.
part of cover

// `people` has everyone who is absent, and anyone who holds two of the first `count` duties.
spec fn Day.has_absent_and_doubled(self, people: Set<Text>, count: Int) -> Bool {
  every person in @absent { people.has(person) } and every i in 0..count {
    every j in 0..i {
      @needs[i].holder_id != @needs[j].holder_id or people.has(@needs[i].holder_id)
    }
  }
}

spec fn has_trained(people: Set<Text>, need: Need) -> Bool {
  every person in need.trained_ids { people.has(person) }
}

proof fn full_lineup_fills(day: Day, lineup: [Candidate?]) {
  require day.allows(lineup)
  claim if matching.is_full(lineup) {
    any people: List<Text> { day.is_filled_by(people) }
  }

  prove if matching.is_full(lineup) { day.is_filled_by(lineup.map(it => it?.person else "")) }
}
