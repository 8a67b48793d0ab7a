import random

// Ann is on the desk, and can do Bo's payroll. Cy and Di have no duty, and can do the desk.
fn without(absent: List<Text>) -> Day {
  desk = Need { duty_id: "desk", holder_id: "ann", trained_ids: ["cy", "di"] }
  payroll = Need { duty_id: "payroll", holder_id: "bo", trained_ids: ["ann"] }
  Day { needs: [desk, payroll], absent: Set.of(absent) }
}

fn Day.after(take self, person: Str, reply: Reply) -> Day {
  @replies[("desk", person)] = reply
  self
}

fn Day.summary(self) -> Text {
  plan = @plan()
  "{plan.verdict.name}: {plan.posts.map(post => Text(post.person_id else "-")).join(" ")}"
}

expect Day { needs: [] }.plan().verdict is :covered
expect without([]).summary() == "covered: ann bo"
expect without(["cy", "di"]).summary() == "covered: ann bo"
expect without(["ann"]).summary() == "waiting: cy bo"

test "a stand-in's own duty is covered in turn" {
  expect without(["bo"]).summary() == "waiting: cy ann"
}

test "a no passes the question on, and is never called uncoverable" {
  day = without(["ann"]).after("cy", :declined)
  expect day.summary() == "waiting: di bo"
  expect day.after("di", :declined).summary() == "declined: cy bo"
}

test "a yes comes before the manager's order, and a booking before a yes" {
  expect without(["ann"]).after("di", :accepted).summary() == "covered: di bo"
  expect without(["ann"]).after("cy", :accepted).after("di", :booked).summary() == "covered: di bo"
}

test "someone who wants the day off is asked last" {
  expect Day { ..without(["ann"]), hoping_for_leave: Set.of([Text("cy")]) }.summary()
    == "waiting: di bo"
}

test "an uncoverable day names the duties that are short, and leaves holders in place" {
  day = without(["bo", "cy", "di"])
  expect day.summary() == "uncoverable: ann -"
  expect day.plan().bottleneck == day.needs
}

// The best verdict of any assignment of the duties from `first` on, found by trying them all.
fn best_verdict(day: Day, first: Int, taken: List<Text>) -> Int {
  need = day.needs.get(first) else return Int(Verdict.covered)
  var best = Int(Verdict.uncoverable)
  for person in need.trained_ids + [need.holder_id] {
    if taken.has(person) or day.absent.has(person) { continue }
    own: Verdict = match day.replies.get((need.duty_id, person)) {
      _ if person == need.holder_id => :covered
      some(:accepted | :booked) => :covered
      some(:declined) => :declined
      else => :waiting
    }

    best = min(best, max(Int(own), best_verdict(day, first + 1, taken + [person])))
  }

  best
}

fn random_day(edit rng: random.Rng) -> Day {
  var day = Day { needs: [] }
  for duty in 0..5 {
    var need = Need { duty_id: "{duty}", holder_id: "{duty}", trained_ids: [] }
    for person in 0..8 {
      if person == duty or rng.below(5) < 3 { continue }
      need.trained_ids.push("{person}")
      day.replies[("{duty}", "{person}")] = Reply.all[rng.below(4)]
    }

    day.needs.push(need)
  }

  for _ in 0..3 {
    day.absent.add("{rng.below(8)}")
    day.pass_over("{rng.below(8)}")
    day.hoping_for_leave.add("{rng.below(8)}")
  }

  day
}

test "the verdict is the best that any assignment could get" {
  var rng = random.new(2), seen = Set<Verdict>()
  for _ in 0..3000 {
    day = random_day(edit rng)
    verdict = day.plan().verdict
    expect Int(verdict) == best_verdict(day, 0, [])
    seen.add(verdict)
  }

  expect seen.size == Verdict.all.size
}

test "leaving out the stand-ins that no gap could need changes no matching" {
  var rng = random.new(5), narrower = 0
  for _ in 0..3000 {
    var day = random_day(edit rng)
    if rng.below(10) == 0 { day.needs[0].holder_id = day.needs[1].holder_id }
    expect day.narrowed().match_anyone() == day.match_anyone()
    if day.narrowed().needs != day.needs { narrower += 1 }
  }

  expect narrower > 300
}

// The most duties, from `first` on, that could be filled by people who haven't declined them.
fn most_filled(day: Day, first: Int, taken: List<Text>) -> Int {
  need = day.needs.get(first) else return 0
  var most = most_filled(day, first + 1, taken)
  for person in need.trained_ids + [need.holder_id] {
    has_declined = day.replies.get((need.duty_id, person)) == :declined
    if has_declined or taken.has(person) or day.absent.has(person) { continue }
    most = max(most, 1 + most_filled(day, first + 1, taken + [person]))
  }

  most
}

test "a plan fills as many duties as can be filled without a no, and changes nothing for less" {
  var rng = random.new(4), bettered = 0
  for _ in 0..3000 {
    day = Day { ..random_day(edit rng), passed_over: [] }
    (posts, first_try) = (day.plan().posts, day.posts(day.match_anyone().lineup))
    most = most_filled(day, 0, [])
    expect posts.count(is_hopeful) == most
    if first_try.count(is_hopeful) < most { bettered += 1 } else { expect posts == first_try }
  }

  expect bettered > 30
}

fn is_hopeful(post: Post) -> Bool { post.is_settled() or post.filling is :stand_in(:asked) }

// What's held against an assignment, from worst to least: the people in it who have declined, those
// who'd be asked again for a duty that has a yes, and who'd be asked again, from the latest back.
fn drawbacks(day: Day, people: [Text]) -> (Int, Int, List<Bool>) {
  var declined = 0, displacing = 0, asked = List<Text>()
  for i, need in day.needs {
    reply = day.replies.get((need.duty_id, people[i]))
    if reply == :declined { declined += 1 }
    if reply != :asked or not day.passed_over.has(people[i]) { continue }
    asked.push(people[i])
    at_work = need.trained_ids.filter(other => not day.absent.has(other))
    if at_work.any(other => day.replies[(need.duty_id, other)] is :accepted) { displacing += 1 }
  }

  (declined, displacing, day.passed_over.reversed().map(person => asked.has(person)))
}

fn assignments(day: Day, taken: List<Text>) -> List<List<Text>> {
  need = day.needs.get(taken.size) else return [taken]
  (need.trained_ids + [need.holder_id])
    .filter(person => not taken.has(person) and not day.absent.has(person))
    .flat_map(person => assignments(day, taken + [person]))
}

test "of any assignment, the plan's asks again those who were passed over longest ago" {
  var rng = random.new(3), asked_again = 0
  for _ in 0..3000 {
    var day = random_day(edit rng)
    for _ in 0..8 { day.pass_over("{rng.below(8)}") }
    for key in day.replies.keys() {
      if rng.below(2) == 0 { day.replies[key] = :asked }
    }

    best = assignments(day, []).map(people => drawbacks(day, people)).min() else continue

    // A plan that needs a no begins from the best assignment, and then fills what it can without.
    posts = if best.0 == 0 { day.plan().posts } else { day.posts(day.match_anyone().lineup) }
    expect drawbacks(day, posts.filter_map(post => copy post.person_id)) == best
    if best.2.count(it => it) > 1 { asked_again += 1 }
  }

  expect asked_again > 300
}
