// Matches people to duties, one each, filling as many duties as can be filled at the lowest cost.
// Duties are known by their positions, and `candidates[duty]` lists who could do one.
//
// Duties are filled one at a time. If the person who takes a duty leaves another empty, the gap has
// moved there, and the search follows it until someone who was free steps in.

pub data Candidate { person: Text, cost: Size }

// Who is on each duty, if anyone.
pub type Lineup = List<Candidate?>

// If a duty is left empty, `bottleneck` is a set of duties that have too few candidates between
// them.
pub data Matching { lineup: Lineup, bottleneck: List<Int> = [] }

// Each duty that's filled has one of its candidates, and nobody is on two.
pub spec fn is_sound(candidates: [List<Candidate>], lineup: [Candidate?]) -> Bool {
  lineup.size == candidates.size and every duty in 0..lineup.size {
    if lineup[duty] is some(chosen) {
      candidates[duty].has(chosen) and every other in 0..lineup.size {
        other == duty or lineup[other]?.person != chosen.person
      }
    }
  }
}

pub spec fn is_full(lineup: [Candidate?]) -> Bool {
  every duty in 0..lineup.size { lineup[duty] is not none }
}

pub spec fn is_hopeless(candidates: [List<Candidate>]) -> Bool {
  every lineup: Lineup { not (is_sound(candidates, lineup) and is_full(lineup)) }
}

pub fn cheapest(candidates: [List<Candidate>]) -> Matching {
  claim is_sound(candidates, result.lineup)
  claim is_full(result.lineup) or is_hopeless(candidates)

  var matching = Matching { lineup: List.filled(candidates.size, none) }

  // A duty that's filled stays filled, so in this order any that are left empty are the costliest.
  var order = List.filled_by(candidates.size, duty => duty)
  order.sort_by(duty => candidates[duty].map(it => Int(it.cost)).min() else Int.max_value())
  for duty in order {
    if matching.lineup[duty] is not none { continue }
    match fill(candidates, matching.lineup, duty) {
      :filled(lineup) => matching.lineup = lineup
      :stuck(duties) => matching.bottleneck = duties
    }
  }

  matching
}

type Outcome = filled(Lineup) | stuck(List<Int>)

// Finds the cheapest way to fill one more duty, or else every duty that its gap can be moved to.
fn fill(candidates: [List<Candidate>], lineup: [Candidate?], duty: Int) -> Outcome {
  // For each duty that the gap has reached, this has the cheapest lineup that leaves it there.
  var reached = List<Lineup?>.filled(lineup.size, none)
  reached[duty] = lineup
  var gaps: List<Int> = [duty]
  var best: Lineup? = none
  while gaps.pop() is some(gap) {
    current = copy (reached[gap] else never)
    for candidate in candidates[gap] {
      next = moved(current, candidate, gap)
      if duty_of(current, candidate.person) is some(vacated) {
        if is_cheaper(next, reached[vacated]) {
          reached[vacated] = next
          gaps.push(vacated)
        }
      } else if is_cheaper(next, best) {
        best = next
      }
    }
  }

  if best is some(found) { return :filled(found) }
  :stuck(List.filled_by(lineup.size, it => it).filter(it => reached[it] is not none))
}

// Puts someone on a duty, and takes them off any other.
fn moved(lineup: [Candidate?], candidate: Candidate, duty: Int) -> Lineup {
  var next = lineup.map(it => if it?.person == candidate.person { none } else { it })
  next[duty] = candidate
  next
}

fn duty_of(lineup: [Candidate?], person: Str) -> Int? {
  lineup.find_where(it => it?.person == person)
}

fn total_cost(lineup: [Candidate?]) -> Int { lineup.sum(it => Int(it?.cost else 0)) }

fn is_cheaper(lineup: [Candidate?], best: Lineup?) -> Bool {
  other = best else return true
  total_cost(lineup) < total_cost(other)
}
