// Matches people to duties, one each, filling as many duties as can be filled at the lowest cost.
// Duties are known by their positions, and `candidates[duty]` lists who could do one.
//
// Duties are filled one at a time. If the person who takes a duty leaves another empty, the gap has
// moved there, and the search follows it until someone who was free steps in.
part matching_proof

pub data Candidate { person: Text, cost: Size }

// Who is on each duty, if anyone.
pub type Lineup = List<Candidate?>

// If a duty is left empty, `bottleneck` is a set of duties that have too few candidates between
// them.
pub data Matching { lineup: Lineup, bottleneck: List<Int> = [] }

// Each duty that's filled has one of its candidates, and nobody is on two.
pub spec fn is_sound(candidates: [List<Candidate>], lineup: [Candidate?]) -> Bool {
  lineup.size == candidates.size and every duty in 0..lineup.size {
    if lineup[duty] is some(chosen) {
      candidates[duty].has(chosen) and every other in 0..lineup.size {
        other == duty or lineup[other]?.person != chosen.person
      }
    }
  }
}

pub spec fn is_full(lineup: [Candidate?]) -> Bool {
  every duty in 0..lineup.size { lineup[duty] is not none }
}

// `people` has a different candidate for each duty.
pub spec fn is_assignment(candidates: [List<Candidate>], people: [Text]) -> Bool {
  people.size == candidates.size and every duty in 0..people.size {
    any candidate in candidates[duty] { candidate.person == people[duty] }
      and every other in 0..people.size { other == duty or people[other] != people[duty] }
  }
}

pub spec fn is_hopeless(candidates: [List<Candidate>]) -> Bool {
  every people: List<Text> { not is_assignment(candidates, people) }
}

pub fn cheapest(candidates: [List<Candidate>]) -> Matching {
  claim is_sound(candidates, result.lineup)
  claim is_full(result.lineup) or is_hopeless(candidates)

  var matching = Matching { lineup: List.filled(candidates.size, none) }

  // A duty that's filled stays filled, so in this order any that are left empty are the costliest.
  var order = List.filled_by(candidates.size, duty => duty)
  order.sort_by(duty => candidates[duty].map(it => Int(it.cost)).min() else Int.max_value())
  for done, duty in order {
    invariant is_sound(candidates, matching.lineup)
    invariant is_hopeless(candidates)
      or every i in 0..done { matching.lineup[order[i]] is not none }

    if matching.lineup[duty] is not none { continue }

    // Most duties just get their holder, and need no search.
    if candidates[duty].min_by(it => it.cost) is some(first_choice)
        and duty_of(matching.lineup, first_choice.person) is none {
      matching.lineup[duty] = first_choice
      continue
    }

    match fill(candidates, matching.lineup, duty) {
      :filled(lineup) => matching.lineup = lineup
      :stuck(duties) => matching.bottleneck = duties
    }
  }

  matching
}

type Outcome = filled(Lineup) | stuck(List<Int>)

// Finds the cheapest way to fill one more duty, or else every duty that its gap can be moved to.
fn fill(candidates: [List<Candidate>], lineup: [Candidate?], duty: Int) -> Outcome {
  proved require is_sound(candidates, lineup) and 0 <= duty < lineup.size and lineup[duty] is none
  claim if result is :filled(found) {
    is_sound(candidates, found) and keeps_filled(lineup, duty, found, -1)
  } else {
    is_hopeless(candidates)
  }

  var search = Search { reached: List.filled(lineup.size, none), gaps: [duty] }
  search.reached[duty] = lineup
  while search.gaps.pop() is some(gap) {
    invariant search.is_consistent(candidates, lineup, duty)
    invariant every other in 0..lineup.size {
      search.reached[other] is none
        or search.gaps.has(other)
        or search.has_tried(lineup, candidates[other])
    }

    search.follow(candidates, lineup, duty, gap)
  }

  if search.best is some(found) { return :filled(found) }
  prove every people: List<Text> { not is_assignment(candidates, people) } by {
    too_few_people(candidates, lineup, duty, search, people)
  }

  :stuck(List.filled_by(lineup.size, it => it).filter(it => search.reached[it] is not none))
}

type Search {
  reached: List<Lineup?>,  // For each duty, the cheapest lineup so far that has the gap there.
  gaps: List<Int>,         // The duties from which the gap has yet to be moved on.
  best: Lineup? = none,    // The cheapest lineup so far that has closed the gap.
}

// Tries each candidate in a gap.
fn Search.follow(
  edit self,
  candidates: [List<Candidate>],
  start: [Candidate?],
  duty: Int,
  gap: Int,
) {
  proved require @is_consistent(candidates, start, duty)
    and 0 <= gap < start.size
    and @reached[gap] is not none
  claim @is_consistent(candidates, start, duty) and @grew_from(old self)
  claim @has_tried(start, candidates[gap])

  current = copy (@reached[gap] else never)

  // The search began from the cheapest lineup, so closing a gap never lowers the cost.
  if not is_cheaper(current, @best) { return }
  for done, candidate in candidates[gap] {
    invariant @is_consistent(candidates, start, duty) and @grew_from(old self)
    invariant @best is not none
      or every i in 0..done { @has_reached(start, candidates[gap][i].person) }

    next = moved(current, candidate, gap)
    prove is_sound(candidates, next)
    if duty_of(current, candidate.person) is some(vacated) {
      if is_cheaper(next, @reached[vacated]) {
        @reached[vacated] = next
        if not @gaps.has(vacated) { @gaps.insert(0, vacated) }
      }
    } else if is_cheaper(next, @best) {
      @best = next
    }
  }
}

// Puts someone on a duty, and takes them off any other.
fn moved(lineup: [Candidate?], candidate: Candidate, duty: Int) -> Lineup {
  proved require 0 <= duty < lineup.size
  claim result.size == lineup.size and result[duty] == candidate
  claim every other in 0..lineup.size {
    if other != duty {
      result[other] == if lineup[other]?.person == candidate.person { none } else { lineup[other] }
    }
  }

  var next = lineup.map(it => if it?.person == candidate.person { none } else { it })
  next[duty] = candidate
  next
}

fn duty_of(lineup: [Candidate?], person: Str) -> Int? {
  lineup.find_where(it => it?.person == person)
}

fn total_cost(lineup: [Candidate?]) -> Int { lineup.sum(it => Int(it?.cost else 0)) }

fn is_cheaper(lineup: [Candidate?], best: Lineup?) -> Bool {
  other = best else return true
  total_cost(lineup) < total_cost(other)
}
