import random

// Each letter is a candidate, and costs more than the one before it.
fn from_letters(duties: [Str]) -> List<List<Candidate>> {
  duties.map(letters => List.filled_by(letters.size, at => Candidate {
    person: letters[at..at + 1],
    cost: at,
  }))
}

fn matched(duties: [Str]) -> Text {
  cheapest(from_letters(duties)).lineup.map(it => Text(it?.person else "-")).join("")
}

expect matched([]) == ""
expect matched([""]) == "-"
expect matched(["ab", "ba"]) == "ab"

// Giving each duty its first free candidate would leave the last one empty.
expect matched(["ab", "bc", "cd", "a"]) == "bcda"

// There are enough people, but three of the duties share two of them.
expect matched(["ab", "cde", "ba", "ab"]).contains("-")
expect cheapest(from_letters(["ab", "cde", "ba", "ab"])).bottleneck == [0, 2, 3]

test "a duty that can't be filled doesn't pull someone off a cheaper one" {
  (stand_in, holder) = (Candidate { person: "a", cost: 9 }, Candidate { person: "a", cost: 0 })
  expect cheapest([[stand_in], [holder]]).lineup == [none, some(holder)]
}

// Tries every assignment, and returns the lowest cost of one that fills all the duties.
fn lowest_cost(candidates: [List<Candidate>], taken: List<Text>) -> Int? {
  first = candidates.first() else return 0
  first
    .filter(it => not taken.has(it.person))
    .filter_map(it => lowest_cost(candidates[1..], taken + [it.person]).map(rest => rest + it.cost))
    .min()
}

// Costs are few, so that there are many ties.
fn random_candidates(edit rng: random.Rng) -> List<List<Candidate>> {
  (people, odds) = (1 + rng.below(7), 2 + rng.below(7))
  var candidates = List.filled(1 + rng.below(6), List<Candidate>())
  for edit listed in candidates {
    for person in 0..people {
      if rng.below(10) < odds {
        listed.push(Candidate { person: "{person}", cost: rng.below(5) })
      }
    }
  }

  candidates
}

test "agrees with trying every assignment" {
  var rng = random.new(1)
  for _ in 0..5000 {
    candidates = random_candidates(edit rng)
    Matching { lineup, bottleneck } = cheapest(candidates)
    if lowest_cost(candidates, []) is some(cost) {
      expect not lineup.has(none) and total_cost(lineup) == cost and bottleneck.is_empty()
    } else {
      people = bottleneck.flat_map(duty => candidates[duty].map(it => copy it.person))
      expect lineup.has(none) and Set.of(people).size == bottleneck.size - 1
    }
  }
}
