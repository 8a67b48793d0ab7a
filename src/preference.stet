// Whom a plan chooses, when there's a choice. This is the whole order of preference:
//
// 1. If the holders and those who have said yes can fill every duty, it uses only them, at the
//    lowest cost in the table below (`match_the_willing`).
// 2. Otherwise it fills as many duties as can be filled, even by people who have declined, and
//    again at the lowest cost (`match_avoiding`).
// 3. If that asks people who were passed over, it does without the latest of them if it can, then
//    without the one before, and so on (`match_anyone`).
// 4. If that needs someone who has declined, it fills as many duties as it can without a no, and
//    leaves the others where they are if it can (`work_round_noes`, in noes.stet).
// 5. If a no has been taken back, it keeps the yeses that the day would rest on if the no still
//    stood, unless they leave more duties empty (`keep_yeses`, in noes.stet).
part of cover

// What counts against putting someone on a duty, from least to most. A lineup's costs are added up,
// so enough small drawbacks outweigh a larger one. That mostly takes hundreds, but three questions
// cost as much as one awkward question, and each of the last two rows is about thirty of the one
// before.
table Drawback      | cost: Size {
  // They aren't the duty's incumbent. Only step 4 and step 5 have incumbents.
  newcomer          | 1
  // This counts once for each stand-in who is listed before them.
  place_on_list     | 1
  booked            | 1_000
  accepted          | 1_000_000
  question          | 1_000_000_000
  // They want the day off, or have answered about another duty.
  awkward_question  | 3_000_000_000
  // They were passed over. Step 3 waives this for those whom it can't do without.
  repeated_question | 1_000_000_000_000
  // They were passed over, and a colleague has said yes. This is added to the question's cost.
  displacing        | 30_000_000_000_000
  declined          | 1_000_000_000_000_000
}

// However long a list is, nobody's place on it counts for as much as a booking.
const max_places = 999

// A holder has none of the drawbacks that a stand-in can have.
fn Day.cost(self, need: Need, person: Str, avoided: [Text]) -> Size {
  if person == need.holder_id { return 0 }
  standing: Drawback = match @reply(need, person) {
    :booked => :booked
    :accepted => :accepted
    :asked if avoided.has(person) => :repeated_question
    :asked if @has_other_plans(person) => :awkward_question
    :asked => :question
    :declined => :declined
  }

  places = min(need.trained_ids.find(person) else 0, max_places)
  displacing = if @would_displace(need, person) { Drawback.displacing.cost } else { 0 }
  standing.cost + displacing + places * Drawback.place_on_list.cost
}

// They've asked for the day off, or have already answered about another duty.
fn Day.has_other_plans(self, person: Str) -> Bool {
  @hoping_for_leave.has(person)
    or @replies.any((key, reply) => key.1 == person and reply is not :asked)
}

// They'd be asked again about a duty that someone else has said yes to meanwhile.
fn Day.would_displace(self, need: Need, person: Str) -> Bool {
  @passed_over.has(person)
    and @reply(need, person) is :asked
    and @available(need).any(other => @reply(need, other) is :accepted)
}

// ## Matching

// Fills every duty with its holder or someone who has said yes, if that can be done.
fn Day.match_the_willing(self) -> Matching? {
  claim if result is some(found) {
    @allows(found.lineup) and every i in 0..@needs.size {
      found.lineup[i] is some(chosen) and @has_agreed(chosen.person, @needs[i])
    }
  } else {
    every people: List<Text> { not @is_covered_by(people) }
  }

  if @needs.any(need => @absent.has(need.holder_id) and @willing(need).is_empty()) { return none }
  found = matching.cheapest(@needs.map(need => @willing(need)))
  if found.lineup.all(it => it is not none) { found } else { none }
}

fn Day.willing(self, need: Need) -> List<Candidate> {
  @available(need)
    .filter(person => person == need.holder_id or @reply(need, person).is_yes())
    .map(person => Candidate { person, cost: @cost(need, person, avoided: []) })
}

// `matching` counts on those who have declined, and so shows whether the day could be filled at
// all. `lineup` is what it becomes once their noes are worked round.
type Draft { matching: Matching, lineup: Lineup }

// Steps 2 to 4.
fn Day.draft(self) -> Draft {
  claim @is_best_effort(result.matching.lineup) and @allows(result.lineup)

  found = @match_anyone()
  Draft { lineup: @work_round_noes(found.lineup), matching: found }
}

// The people whom an earlier lineup had on the duties, and whom a new one would rather not move.
type Incumbents { by_duty: Map<Text, Text> = Map() }

// Costs alone can't say which of those who were passed over to do without, since a chain of moves
// may ask any number of the earlier ones. So this tries avoiding each in turn.
fn Day.match_anyone(self, incumbents: Incumbents = Incumbents {}) -> Matching {
  claim @is_best_effort(result.lineup)

  var found = @match_avoiding(@passed_over, incumbents), avoided = List<Text>()
  for person in reverse @passed_over {
    avoided.push(person)
    if not @asks_any(found, avoided) { continue }
    other = @match_avoiding(avoided, incumbents)
    if @asks_any(other, avoided) { _ = avoided.pop() } else { found = other }
  }

  found
}

fn Day.match_avoiding(self, avoided: [Text], incumbents: Incumbents) -> Matching {
  claim @is_best_effort(result.lineup)

  matching.cheapest(
    @needs.map(need => @candidates(need, avoided, incumbents.by_duty.get(need.duty_id)))
  )
}

// A duty's incumbent costs less than anyone, so they're moved only to fill another.
fn Day.candidates(self, need: Need, avoided: [Text], incumbent: Text?) -> List<Candidate> {
  @available(need).map(person => {
    if incumbent == person { return Candidate { person, cost: 0 } }
    Candidate { person, cost: Drawback.newcomer.cost + @cost(need, person, avoided) }
  })
}

// The lineup fills every duty, unless nothing could.
spec fn Day.is_best_effort(self, lineup: [Candidate?]) -> Bool {
  @allows(lineup)
    and (matching.is_full(lineup) or every people: List<Text> { not @is_filled_by(people) })
}

fn Day.asks_any(self, found: Matching, people: [Text]) -> Bool {
  any i in 0..@needs.size {
    found.lineup[i] is some(chosen)
      and people.has(chosen.person)
      and @post(@needs[i], chosen).filling is :stand_in(:asked)
  }
}
