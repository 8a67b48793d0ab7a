// How a lineup changes for those who have declined, and for those who have taken a no back.
part of cover

fn Day.work_round_noes(self, lineup: [Candidate?]) -> Lineup {
  proved require @allows(lineup)
  claim @allows(result)

  has_a_no = @posts(lineup).any(post => post.filling is :stand_in(:declined))
  if has_a_no { @fill_gaps(lineup) } else { lineup }
}

// The duties that can go to nobody but the stand-in who has said yes to them.
type Reservations { by_duty: Map<Text, Text> = Map() }

// Someone who has declined their post won't do it, and may be the only one who could fill another.
// So this fills as many duties as it can without a no, and changes the rest of the lineup only as
// far as that takes. A duty that's left still shows who declined it, unless they have another.
fn Day.fill_gaps(self, lineup: [Candidate?], reserved: Reservations = Reservations {}) -> Lineup {
  proved require @allows(lineup)
  claim @allows(result)

  posts = @posts(lineup)
  var filled = @restricted(reserved).match_anyone(@incumbents(posts)).lineup
  for i, post in posts {
    if filled[i] is none and not filled.any(it => it is not none and it?.person == post.person_id) {
      filled[i] = lineup[i]
    }
  }

  filled
}

// Those who have agreed, or who are being asked and haven't been passed over.
fn Day.incumbents(self, posts: [Post]) -> Incumbents {
  var incumbents = Incumbents {}
  for post in posts {
    person = post.person_id else continue
    is_awaited = post.filling is :stand_in(:asked) and not @passed_over.has(person)
    if post.is_settled() or is_awaited { incumbents.by_duty[post.duty_id] = person }
  }

  incumbents
}

// Leaves each reserved duty to its stand-in, and each other to those who haven't declined it.
fn Day.restricted(self, reserved: Reservations) -> Day {
  needs = @needs.map(need => match reserved.by_duty.get(need.duty_id) {
    some(person) if need.trained_ids.has(person) => need.with_stand_in_as_holder(person)
    else => @without_decliners(need)
  })

  Day { ..self, needs }
}

// A matching then has nobody else for the duty, and puts them on it at a holder's cost.
fn Need.with_stand_in_as_holder(self, person: Str) -> Need {
  Need { duty_id: @duty_id, holder_id: person, trained_ids: [] }
}

fn Day.without_decliners(self, need: Need) -> Need {
  Need { ..need, trained_ids: need.trained_ids.filter(it => @reply(need, it) is not :declined) }
}

// ## Taking back a no

// Asking someone who has taken back a no may take fewer moves than finishing what a colleague's yes
// has begun. So this plans the day as if each such no still stood, and then lifts them in turn.
fn Day.keep_yeses(self, lineup: [Candidate?]) -> Lineup {
  proved require @allows(lineup)
  claim @allows(result)

  lifted = @taken_back.filter(key => @replies.get(key) is none | some(:asked))
  if lifted.is_empty() or not @leaves_out_a_yes(lineup) { return lineup }
  var day = copy self
  for key in lifted { day.replies[key] = :declined }
  var kept = day.draft().lineup
  for at, key in lifted {
    day.replies[key] = :asked

    // A no to a duty that keeps its holder only has its person asked last about the others. While
    // another of theirs still does that, there's nothing new to plan.
    is_in_reach = @needs.any(need => need.duty_id == key.0 and need.trained_ids.has(key.1))
    if not is_in_reach and lifted[at + 1..].any(later => later.1 == key.1) { continue }
    kept = day.redraft_keeping_yeses(kept)
  }

  kept
}

fn Day.leaves_out_a_yes(self, lineup: [Candidate?]) -> Bool {
  any i in 0..@needs.size {
    @available(@needs[i]).any(it => @reply(@needs[i], it).is_yes() and lineup[i]?.person != it)
  }
}

// Plans afresh, but keeps each yes that an earlier lineup rests on, unless that would leave a gap.
fn Day.redraft_keeping_yeses(self, earlier: [Candidate?]) -> Lineup {
  proved require @allows(earlier)
  claim @allows(result)

  var best = @draft().lineup, reserved = Reservations {}
  yeses = @yeses_relied_on(earlier)
  if yeses.all(
    ((i, person)) => best[i]?.person == person or best[i]?.person == earlier[i]?.person
  ) {
    return best
  }

  for (i, person) in yeses {
    duty_id = @needs[i].duty_id
    reserved.by_duty[duty_id] = person
    other = @fill_gaps(earlier, reserved)
    if @gaps(other) <= @gaps(best) {
      best = other
    } else {
      _ = reserved.by_duty.swap_remove(duty_id)
    }
  }

  best
}

// The position and person of each yes in a lineup, and then of each booking that it hasn't
// replaced.
fn Day.yeses_relied_on(self, lineup: [Candidate?]) -> List<(Int, Text)> {
  var planned = List<(Int, Text)>(), standing = List<(Int, Text)>()
  for i, post in @posts(lineup) {
    for person in @available(@needs[i]) {
      reply = @reply(@needs[i], person)
      if reply.is_yes() and post.person_id == person { planned.push((i, person)) }
      if reply is :booked and not post.is_settled() { standing.push((i, person)) }
    }
  }

  planned + standing
}

fn Day.gaps(self, lineup: [Candidate?]) -> Int {
  @posts(lineup).count(post => post.filling is :nobody | :stand_in(:declined))
}
