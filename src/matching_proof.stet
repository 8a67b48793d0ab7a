// Why a search that's stuck means that no lineup is full. None of this is built into the program.
part of matching

// `lineup` fills `duty` and all that `start` did, except perhaps `gap`.
spec fn keeps_filled(start: [Candidate?], duty: Int, lineup: [Candidate?], gap: Int) -> Bool {
  every other in 0..start.size {
    if other != gap and (other == duty or start[other] is not none) { lineup[other] is not none }
  }
}

// The gap has been to the duty that this person started on.
spec fn Search.has_reached(self, start: [Candidate?], person: Str) -> Bool {
  duty_of(start, person) is some(duty) and @reached[duty] is not none
}

spec fn Search.has_tried(self, start: [Candidate?], people: [Candidate]) -> Bool {
  @best is not none or every candidate in people { @has_reached(start, candidate.person) }
}

// Anyone who has been moved came from a duty that the gap has been to.
spec fn Search.explains(self, start: [Candidate?], lineup: [Candidate?]) -> Bool {
  every duty in 0..start.size {
    if lineup[duty] is some(chosen) {
      start[duty]?.person == chosen.person or @has_reached(start, chosen.person)
    }
  }
}

spec fn Search.is_consistent(
  self,
  candidates: [List<Candidate>],
  start: [Candidate?],
  duty: Int,
) -> Bool {
  is_sound(candidates, start)
    and @reached.size == start.size
    and 0 <= duty < start.size
    and @reached[duty] is not none
    and every gap in @gaps { 0 <= gap < start.size and @reached[gap] is not none }
    and every gap in 0..start.size {
      if @reached[gap] is some(lineup) {
        is_sound(candidates, lineup)
          and keeps_filled(start, duty, lineup, gap)
          and @explains(start, lineup)
      }
    }
    and if @best is some(found) {
      is_sound(candidates, found) and keeps_filled(start, duty, found, -1)
    }
}

// Nothing has been forgotten, and each duty that's newly reached is still to be followed.
spec fn Search.grew_from(self, earlier: Search) -> Bool {
  (earlier.best is none or @best is not none)
    and every gap in earlier.gaps { @gaps.has(gap) }
    and every duty in 0..@reached.size {
      if earlier.reached[duty] is none {
        @reached[duty] is none or @gaps.has(duty)
      } else {
        @reached[duty] is not none
      }
    }
}

// Everyone who could do a reached duty started on one, yet one of those was empty. So they're one
// person short, however they're arranged.
proof fn too_few_people(
  candidates: [List<Candidate>],
  start: [Candidate?],
  empty: Int,
  search: Search,
  people: [Text],
) {
  require start.size == candidates.size and search.reached.size == start.size
  require 0 <= empty < start.size
    and start[empty] is none
    and search.reached[empty] is not none
    and search.best is none
  require every duty in 0..start.size {
    search.reached[duty] is none or search.has_tried(start, candidates[duty])
  }

  claim not is_assignment(candidates, people)

  if is_assignment(candidates, people) {
    pigeonhole_in_range(
      range_list(0, start.size),
      duty => origin(start, search, people, duty),
      0,
      start.size,
    )
  }
}

// Where the person that `people` has on a reached duty started. Any other duty stands for itself.
spec fn origin(start: [Candidate?], search: Search, people: [Text], duty: Int) -> Int {
  is_reached =
    0 <= duty < min(search.reached.size, people.size) and search.reached[duty] is not none
  if is_reached { duty_of(start, people[duty]) else duty } else { duty }
}
