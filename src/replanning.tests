// Plays long random stories, and checks the brief's rules after every step against a model that
// tries every assignment.
import calls { Edit, Seen }
import random
import server/scenarios { Checkpoint, checkpoint, wait }
import ./account { signed_in }
import ./calendar { Assignment, CalendarDay }
import ./chasing
import ./desk
import ./duties { Details }
import ./mailbox { Letter, letters_since }
import ./main { play }
import ./offers
import ./office { Office, Worker, hired, march }
import ./people { invited }
import ./request_views { Summary }
import ./stand_ins { Answer }
import ./stories/chance { pick }
import ./stories/model {
  Model, Replies, Saving, booked_on, can_be_filled, duty_names, names, off_on, weekday_of,
}
import ./wording
import ./workdays { Workweek }

test "whatever people do, approved leave stays covered, and no request is left stranded"
    with scenarios {
  set_time_limit(5m)
  seed = each(0..8)
  play(() => {
    var story = Story(seed, has_sickness: seed >= 5)
    story.tell(has_upheavals: false)
  })
}

test "the rules hold in any department, as duties are edited, people leave and days are closed"
    with scenarios {
  set_time_limit(10m)
  seed = each(8..24)
  play(() => {
    var story = Story(seed, has_sickness: true)
    story.reorganize()
    story.tell(has_upheavals: true)
  })
}

test "the rules hold with part-time weeks and job shares, as those change too" with scenarios {
  set_time_limit(10m)
  seed = each(24..40)
  play(() => {
    var story = Story(seed, has_sickness: true)
    story.has_part_timers = true
    story.reorganize()
    for _ in 0..6 { story.change_days_off() }
    story.tell(has_upheavals: true)
  })
}

test "the rules hold as booked days are offered and handed over" with scenarios {
  set_time_limit(10m)
  seed = each(40..56)
  play(() => {
    var story = Story(seed, has_sickness: true)
    (story.has_offers, story.has_part_timers) = (true, seed % 2 == 0)
    story.reorganize()
    story.tell(has_upheavals: true)
  })
}

test "whatever changes, the mail agrees with the calendar" with scenarios {
  set_time_limit(10m)
  seed = each(56..68)
  play(() => {
    var story = Story(seed, has_sickness: true)
    story.has_part_timers = seed % 2 == 0
    story.reorganize()
    story.read_mail()
    story.tell(has_upheavals: true)
  })
}

test "the mail agrees with the requests' stages, as absences and leave end early" with scenarios {
  set_time_limit(5m)
  seed = each(0..12)
  play(() => {
    var story = Story(seed, has_sickness: true)
    story.reorganize()
    story.read_mail()
    story.come_back_early()
  })
}

test "days off are refused just if they'd make a day uncoverable, and count when a day is opened"
    with scenarios {
  set_time_limit(5m)
  seed = each(0..24)
  play(() => {
    var story = Story(seed, has_sickness: true)
    story.has_part_timers = true
    story.plan_leave_around_closed_days()
    for _ in 0..6 { story.change_days_off() }
    story.set_weekdays([1, 2, 3, 4, 5])
    for day in story.model.closed_days.keys() { story.reopen(day) }
    for _ in 0..10 { story.change_days_off() }
    story.check(may_open_gap: true)
  })
}

test "days are opened unless approved leave alone makes one of them uncoverable" with scenarios {
  set_time_limit(5m)
  seed = each(0..24)
  play(() => {
    var story = Story(seed, has_sickness: true)
    story.plan_leave_around_closed_days()
    story.set_weekdays([1, 2, 3, 4, 5])
    for day in story.model.closed_days.keys() { story.reopen(day) }
    story.check(may_open_gap: true)
  })
}

test "however long it has gone round, silent colleagues can't hold up what the others could cover"
    with scenarios {
  set_time_limit(5m)
  seed = each(0..16)
  play(() => {
    var story = Story(seed, has_sickness: false)
    story.reorganize()
    story.chase()
  })
}

test calls_for_another_round {
  3, 2, 3 => true   // Someone has been let off.
  2, 2, 2 => false  // Nobody else has.
  2, 3, 2 => true   // Their booking has been given back.
  3, 2, 2 => false  // They've been let off again.
  1, 0, 1 => false  // Nobody is left.
}

// While Meg is booked, the plan puts her on her own duty. Once she isn't, it asks her to move,
// which would have let her keep the booking. She mustn't be left both booked and shown on her own
// duty.
test "someone who is sent back to their own duty isn't left booked for another" {
  var db = State {}
  for name in ["bo", "cy", "gus", "meg"] { db.people.insert(name, state.Person { name }) }
  db.duties.insert("post", state.Duty { name: "Post", holder_id: "meg", trained_ids: ["bo"] })
  vacancies: [(Text, List<Text>)] = [
    ("payroll", ["meg"]),
    ("phones", ["cy", "meg"]),
    ("reception", ["bo"]),
    ("stores", ["gus"]),
  ]
  for (name, trained_ids) in vacancies {
    db.people.insert(name, state.Person { name, has_left: true })
    db.duties.insert(name, state.Duty { name, holder_id: name, trained_ids })
  }

  db.stand_ins.put((march(2), "phones", "meg"), :booked)
  if each(false, true) { db.stand_ins.put((march(2), "stores", "gus"), :booked) }
  replan_day(edit db, march(2), march(1))
  expect not db.stand_ins.has((march(2), "phones", "meg"))
  expect db.stand_ins.get((march(2), "payroll", "meg")) == :asked
}

test "when the last of a chain of stand-ins can't be replaced, the holders all go back at once" {
  var db = State {}
  for name in ["ann", "bo", "cy", "ed"] {
    db.people.insert(name, state.Person { name, has_left: name is "bo" | "cy" })
  }

  for (name, holder_id, stand_in) in [
    ("payroll", "bo", "ann"), ("reception", "ann", "ed"), ("post", "ed", "cy"),
  ] {
    db.duties.insert(name, state.Duty { name, holder_id, trained_ids: [stand_in] })
    db.stand_ins.put((march(2), name, stand_in), :booked)
  }

  replan_day(edit db, march(2), march(1))
  expect db.stand_ins.size() == 0
}

// A story is set in the week of March 1. It keeps its own record of what the manager has arranged.
type Story {
  office: Office,
  workers: List<Worker>,
  rng: random.Rng,
  has_sickness: Bool,
  model: Model,
  has_part_timers: Bool = false,
  has_offers: Bool = false,
  offers: List<Offered> = [],
  last_seen: Week = Week {},
  unread: Checkpoint? = none,  // Where the new mail begins, in a story that reads it.
}

data Offered { date: Date, duty: Text, from: Text, to: Text }

fn Story.new(seed: Int, has_sickness: Bool) -> Story {
  office = Office()
  Story {
    workers: office.workers(),
    office,
    rng: random.new(u64(seed)),
    has_sickness,
    model: Model(),
  }
}

fn Story.tell(edit self, has_upheavals: Bool) {
  @check(may_open_gap: false)
  for step in 1..=90 {
    if step % 30 == 0 {
      wait(24h)
      @model.today += 1
      if @unread is not none { @check(may_open_gap: false) }
    }

    var may_open_gap = has_upheavals and @rng.below(5) == 0
    if may_open_gap {
      @upset()
    } else {
      @act(edit may_open_gap) catch refusal { expect refusal.kind is :invalid | :forbidden }
    }

    @check(may_open_gap)
    if @has_offers { @trade() }
  }
}

// Gil is a manager who never acts, and so is mailed everything that managers are.
fn Story.read_mail(edit self) {
  _ = invited("Gil", :manager)
  wait(1m)  // The mail from setting up goes out first.
  @unread = checkpoint()
}

// Some are away for the week, and others ask for its end. Most questions get a no, and then the
// first come back, one by one.
fn Story.come_back_early(edit self) {
  var away = List<(Worker, Text)>()
  for worker in copy @workers {
    match @rng.below(3) {
      0 => _ = worker.ask(4 + @rng.below(2), 5)
      1 => away.push((worker, @office.record_absence(worker, 1, 5)))
      else => {
        id = worker.ask(1, 5)
        @check(may_open_gap: false)
        if @office.stage(id) is :ready { @office.approve(id) }
        away.push((worker, id))
      }
    }

    @check(may_open_gap: true)
  }

  for _ in 0..12 {
    name = pick(@asked(), edit @rng) else break
    @workers[names.find(name) else never].say(if @rng.below(4) == 0 { :accept } else { :decline })
    @check(may_open_gap: false)
  }

  wait(24h)
  @model.today += 1
  @check(may_open_gap: false)
  for (worker, id) in away {
    worker.withdraw(id)
    @check(may_open_gap: false)
  }
}

// ## What people do

fn Story.act(edit self, edit may_open_gap: Bool) {
  who = @rng.below(@workers.size)
  if @model.leavers.has(names[who]) { return }
  (office, worker) = (copy @office, copy @workers[who])
  first = @model.today + @rng.below(6 - @model.today)
  last = min(first + @rng.below(2), 5)
  requests = office.manager.send(Server.desk.all_requests())
  match @rng.below(13) {
    0..=2 => _ = worker.ask(first, last)
    3 => if pick(requests.filter(it => it.person == names[who]), edit @rng) is some(own) {
      worker.withdraw(own.id)
    }
    4..=6 => if pick(requests.filter(is_waiting), edit @rng) is some(request) {
      expect (office.approve(request.id) fails e and e.kind is :invalid)
        == (request.stage is not :ready)
      for day in @days() {
        is_granted = request.stage is :ready and request.first <= day.date <= request.last
        is_off = day.off.has(request.person)
        if is_granted and not is_off and day.cover is some(planned) {
          expect planned.verdict is :covered
        }
      }
    }
    7 if @has_sickness => {
      _ = office.record_absence(worker, first, first)
      may_open_gap = true
    }
    8 => if pick(requests, edit @rng) is some(request)
        and pick(office.detail(request.id).replaceable, edit @rng) is some(silent) {
      office.manager.send(Server.chasing.pass_over(request.id, silent.person_id))
    }
    else => for (_, asked) in @staff() {
      favor = pick(
        asked.client.send(Server.stand_ins.mine()).filter(it => it.reply is not :booked),
        edit @rng,
      ) else continue
      answer = [Answer.accept, :accept, :accept, :decline, :reconsider][@rng.below(5)]
      answering = Server.stand_ins.answer(Seen.of(favor), favor.dates, answer)
      if favor.reply is :declined and answer is :accept {
        expect asked.client.send(answering) fails e and e.kind is :invalid
      } else {
        asked.client.send(answering)
      }

      @check(may_open_gap: false)
    }
  }
}

// Someone who is booked offers the day, or their offer is answered or taken back.
fn Story.trade(edit self) {
  replies = copy @last_seen.replies
  (name, duty, date) =
    pick(replies.keys().filter(it => replies[it] is :booked), edit @rng) else return
  stand_in = copy @workers[names.find(name) else never]
  var expected = booked_on(date, replies), is_exact = true
  if @offers.find_where(it => it.date == date and it.duty == duty) is some(at) {
    to = @offers.remove(at).to
    colleague = copy @workers[names.find(to) else never]
    match @rng.below(4) {
      0 => stand_in.client.send(Server.offers.take_back(stand_in.offer_of(date.day)))
      1 => colleague.client.send(Server.offers.decline(stand_in.offer_of(date.day)))
      else => {
        colleague.client.send(Server.offers.accept(stand_in.offer_of(date.day)))
        _ = @last_seen.replies.swap_remove((name, duty, date))
        @last_seen.replies[(to, duty, date)] = :booked
        expected = booked_on(date, @last_seen.replies)
        is_exact = @last_seen.covered.has(date)  // Otherwise the gap may be filled afresh too.
      }
    }
  } else {
    to = pick(@model.trained[duty] + [names[@rng.below(names.size)]], edit @rng) else never
    offer = Offered { date, duty, from: name, to }
    colleague = copy @workers[names.find(to) else never]
    is_possible = @is_possible(offer, replies)
    expect (@office.offer(stand_in, date.day, colleague, duty) fails e and e.kind is :invalid)
      == not is_possible
    if is_possible { @offers.push(offer) }
  }

  @check(may_open_gap: false)
  expect not is_exact or booked_on(date, @last_seen.replies).sorted() == expected.sorted()
}

// The booking stands, and the colleague is trained, at work and on no duty.
fn Story.is_possible(self, offer: Offered, replies: Replies) -> Bool {
  week = copy @office.manager.send(Server.calendar.four_weeks(offer.date))[0]
  day = week.days.first_where(it => it.date == offer.date) else return false
  booked = booked_on(offer.date, replies)
  booked.has((offer.from, offer.duty))
    and @model.can_stand_in(day, offer.to, offer.duty)
    and @model.trained.keys().all(duty => @model.on_duty(day, booked, duty) != offer.to)
}

// A holder asks for a day. At first nobody answers, and then some people would say yes.
fn Story.chase(edit self) {
  name = copy @model.trained["Post"][0]
  id = @workers[names.find(name) else never].ask(3, 3)
  for _ in 0..12 {
    replaceable = @office.detail(id).replaceable
    expect replaceable.map(it => copy it.person).sorted()
      == @asked().filter(it => @can_cover(name, without_asking: [it])).sorted()
    awaited = pick(replaceable, edit @rng) else break
    @office.manager.send(Server.chasing.pass_over(id, awaited.person_id))
    expect not @asked().has(awaited.person)
  }

  silent = names.filter(_ => @rng.below(2) == 0)
  if not @can_cover(name, without_asking: silent) { return }
  for _ in silent {
    who = names.find_where(it => silent.has(it) and @asked().has(it)) else break
    @office.manager.send(Server.chasing.pass_over(id, @workers[who].id))
  }

  for (other, worker) in @staff() {
    if @asked().has(other) and not silent.has(other) { worker.say(:accept) }
  }

  expect @office.stage(id) is :ready
}

fn Story.asked(self) -> List<Text> {
  @staff()
    .filter(((_, worker)) => worker.favors().any(it => it.contains("asked")))
    .map(((name, _)) => copy name)
}

fn Story.can_cover(self, name: Text, without_asking: [Text]) -> Bool {
  trained = @model.trained.values()
    .map(people => people.filter(it => it == people[0] or not without_asking.has(it)))
  can_be_filled(trained, [name])
}

fn Story.staff(self) -> List<(Text, Worker)> {
  List
    .filled_by(@workers.size, who => (copy names[who], copy @workers[who]))
    .filter(((name, _)) => not @model.leavers.has(name))
}

fn is_waiting(request: Summary) -> Bool {
  request.stage is :ready | :finding_cover | :declined | :uncoverable
}

// ## What the manager does to the department

// Hires two more people, and draws up new duties.
fn Story.reorganize(edit self) {
  @workers.push(hired("Flo"))
  (client, id) = invited("Meg", :manager)
  @workers.push(Worker { client, id })
  for name in @model.trained.keys() { @remove_duty(name) }
  for name in duty_names[@rng.below(2)..] { @draw_up_duty(name) }
}

fn Story.upset(edit self) {
  if @has_part_timers and @rng.below(2) == 0 { return @change_days_off() }
  (duty_name, day) =
    (duty_names[@rng.below(duty_names.size)], @model.today + @rng.below(6 - @model.today))
  match @rng.below(10) {
    0..=3 => @draw_up_duty(duty_name)
    4 => if @model.trained.has(duty_name) { @remove_duty(duty_name) }
    5..=6 => @leave_or_return()
    7..=8 => if @model.closed_days.has(day) { @reopen(day) } else { @close(day) }
    else => {
      var weekdays: List<state.Weekday> = [1, 2, 3, 4, 5]
      if @model.weekdays.size == 5 { weekdays.retain(weekday => weekday != day) }
      @set_weekdays(weekdays)
    }
  }
}

// Any leave is approved while there are no duties, so they're drawn up afterward.
fn Story.plan_leave_around_closed_days(edit self) {
  @reorganize()
  for name in @model.trained.keys() { @remove_duty(name) }
  for worker in copy @workers {
    first = 1 + @rng.below(4)
    if @rng.below(3) > 0 { @office.approve(worker.ask(first, first + @rng.below(2))) }
    if @rng.below(4) == 0 { _ = @office.record_absence(worker, first, 5) }
  }

  @set_weekdays([1, 5])
  for _ in 0..2 { @close(1 + @rng.below(5)) }
  for name in duty_names { @draw_up_duty(name) }
  for _ in 0..@rng.below(3) { @leave_or_return() }
  if @rng.below(3) == 0 {
    wait(48h)
    @model.today += 2
  }
}

fn Story.close(edit self, day: Int) {
  @office.manager.send(Server.workdays.close(march(day), "Fair"))
  @model.closed_days.add(day)
}

fn Story.reopen(edit self, day: Int) {
  opened = @model.weekdays.filter(weekday => weekday == day)
  if @opens(opened, Server.workdays.reopen(march(day))) { _ = @model.closed_days.swap_remove(day) }
}

fn Story.set_weekdays(edit self, weekdays: List<state.Weekday>) {
  opened = weekdays.filter(day => not @model.weekdays.has(day) and not @model.closed_days.has(day))
  change = Edit.of(Workweek { weekdays: @model.weekdays }, Workweek { weekdays })
  if @opens(opened, Server.workdays.set_workweek(change)) { @model.weekdays = weekdays }
}

// Makes a call that would open these days, and checks that it's refused just when it should be.
fn Story.opens<T: Owned>(self, days: [state.Weekday], opening: calls.ExportCall<T>) -> Bool {
  trained = @model.trained.values()
  requests = @office.manager.send(Server.desk.all_requests())
  for day in days.filter(it => it >= @model.today) {
    (out, on_leave) =
      (@model.leavers.keys() + off_on(@model.days_off, day), on_leave_on(requests, day))
    if can_be_filled(trained, out) and not can_be_filled(trained, out + on_leave) {
      expect @office.manager.send(opening) fails e
        and e.message.contains("Mar {day} would be uncoverable")
        and names.all(it => e.message.contains(it) == (on_leave.has(it) and not out.has(it)))
      return false
    }
  }

  _ = @office.manager.send(opening)
  true
}

fn on_leave_on(requests: [Summary], day: Int) -> List<Text> {
  requests
    .filter(it => it.stage is :approved and it.first <= march(day) <= it.last)
    .map(it => copy it.person)
}

// Gives someone new days off, and checks that it's refused just when it should be. All that a story
// arranges has begun by March 14, so the rest of the month stands for all later days.
fn Story.change_days_off(edit self) {
  who = @rng.below(names.size)
  first = @model.today + if @rng.below(3) == 0 { @rng.below(12) } else { 0 }
  weekdays = @model.weekdays[..].filter(_ => @rng.below(3) == 0)
  savings = @model.days_off + [Saving { name: names[who], first, weekdays }]
  setting = @office.setting(@workers[who].id, weekdays, march(first))
  if weekdays == @model.weekdays {
    expect @office.manager.send(setting) fails e and e.message.contains("at least one")
    return
  }

  requests = @office.manager.send(Server.desk.all_requests())
  for day in @model.today..=31 {
    if @model.closed_days.has(day) or not @model.weekdays.any(it => it == weekday_of(day)) {
      continue
    }

    away = @model.leavers.keys() + on_leave_on(requests, day)
    out = away + off_on(savings, day)
    could_be_filled = can_be_filled(@model.trained.values(), away + off_on(@model.days_off, day))
    if could_be_filled and not can_be_filled(@model.trained.values(), out) {
      expect @office.manager.send(setting) fails e
        and e.message.contains("Mar {day} would be uncoverable")
        and names.all(it => e.message.contains(it) == (out.has(it) and not @model.leavers.has(it)))
      return
    }
  }

  @office.manager.send(setting)
  @model.days_off = savings
}

// Adds the duty, or gives it a new holder and new stand-ins.
fn Story.draw_up_duty(edit self, name: Str) {
  var staff = @staff()
  @rng.shuffle(edit staff)
  (holder_name, holder) =
    staff.first_where(((person, _)) => not @model.has_other_duty(person, than: name)) else return

  others = staff.filter(((person, _)) => person != holder_name and @rng.below(2) == 0)
  partner = others.first_where(
    ((person, _)) => @has_part_timers and not @model.has_other_duty(person, than: name)
  )
  details = Details {
    name,
    holder_id: holder.id,
    trained_ids: others.map(it => copy it.1.id),
    partner_id: partner?.1.id,
  }

  if @model.trained.has(name) {
    @office.edit_duty(name, duty => { duty = details })
  } else {
    _ = @office.manager.send(Server.duties.add(details))
  }

  @model.trained[name] = [holder_name]
  @model.trained[name].extend(others.map(it => copy it.0))
  if partner is some((person, _)) {
    @model.partners[name] = person
  } else {
    _ = @model.partners.swap_remove(name)
  }
}

fn Story.remove_duty(edit self, name: Str) {
  @office.manager.send(Server.duties.remove(Seen.of(@office.duty(name))))
  _ = @model.trained.swap_remove(name)
}

fn Story.leave_or_return(edit self) {
  who = @rng.below(names.size)
  is_leaving = not @model.leavers.has(names[who])
  @office.manager.send(Server.people.set_disabled(@workers[who].id, is_leaving))
  if is_leaving {
    @model.leavers.add(names[who])
  } else {
    _ = @model.leavers.swap_remove(names[who])
    @workers[who].client = signed_in(names[who])
  }
}

// ## What has to be true after each step

data Week { covered: List<Date> = [], replies: Replies = Map(), ready: List<Summary> = [] }

fn Story.days(self) -> List<CalendarDay> {
  copy @office.manager.send(Server.calendar.four_weeks(none))[0].days
}

fn Story.check(edit self, may_open_gap: Bool) {
  week = @checked_week()
  for date in @last_seen.covered {
    expect may_open_gap or date.day < @model.today or week.covered.has(date)
  }

  if @has_offers { @check_offers(week.replies) }
  if @unread is some(since) {
    mails = letters_since(since)
    @unread = checkpoint()
    @check_news_of_yeses(mails, week.replies)
    @check_news_of_requests(mails, week.ready)
  }

  @last_seen = week
}

// Someone whose yes has gone is told that they're the duty's holder if they are, and never that
// they aren't needed while they're on it.
fn Story.check_news_of_yeses(self, mails: [Letter], replies: Replies) {
  for day in @days().filter(it => it.cover is not none) {
    for (name, _) in @staff() {
      own = mails.filter(it => it.to == name.lower_ascii()).map(it => copy it.text).join(" ")
      for duty in @model.trained.keys() {
        shift: Text = "{duty} on {wording.day(day.date, march(1))}."
        had_agreed = @last_seen.replies.get((name, duty, day.date)) is some(:accepted | :booked)
        is_on_it = @model.on_duty(day, booked_on(day.date, replies), duty) == name
        expect not is_on_it or not own.contains("no longer needed for {shift}")
        expect own.contains("now the usual holder of {shift}")
          == (had_agreed and @model.holder(duty, day.date.day) == name)
      }
    }
  }
}

// The managers hear once of each request that has become ready to sign, whatever made it so.
fn Story.check_news_of_requests(self, mails: [Letter], ready: [Summary]) {
  expected = ready.filter(it => not @last_seen.ready.any(was => was.id == it.id)).map(it => {
    period = wording.period(it.first, it.last, march(1))
    Text("A request from {it.person} is ready to sign: {period}.")
  })

  heard = mails.filter(it => it.to == "gil" and it.text.contains("ready to sign"))
  expect heard.map(it => copy it.text).sorted() == expected.sorted()
}

fn Story.check_offers(edit self, replies: Replies) {
  @offers = @offers.filter(it => @is_possible(it, replies))
  for (name, worker) in @staff() {
    expect worker.offers().sorted()
      == @offers
        .filter(it => it.from == name or it.to == name)
        .map(it => Text("{it.duty} {it.date.day} from {it.from} to {it.to}"))
        .sorted()
  }
}

fn Story.checked_week(self) -> Week {
  var week = Week {}
  for (name, worker) in @staff() {
    for favor in worker.client.send(Server.stand_ins.mine()) {
      for date in favor.dates { week.replies[(name, favor.duty, date)] = favor.reply }
    }
  }

  requests = @office.manager.send(Server.desk.all_requests())
  week.ready = requests.filter(it => it.stage is :ready)
  for day in @days() {
    away =
      requests.filter(it => it.stage is :approved | :unplanned and it.first <= day.date <= it.last)
    off = off_on(@model.days_off, day.date.day)
    expect day.off == off.filter(name => not @model.leavers.has(name))
    expect Set.of(day.away) == Set.of(
      away
        .map(it => copy it.person)
        .filter(name => not @model.leavers.has(name) and not off.has(name))
    )
    expect week.replies.all(
      ((name, _, date), reply) => date != day.date or not off.has(name) or reply is :declined
    )
    expect (day.cover is none)
      == (day.date.day < @model.today or @model.closed_days.has(day.date.day))
    @check_day(day, week.replies, asks_on_gaps: true)
    @check_bookings(day, week.replies, @last_seen.replies)
    for assignment in day.cover?.assignments else [] {
      on_duty = @model.on_duty(day, booked_on(day.date, week.replies), assignment.duty)
      expect assignment.for_now == if on_duty == assignment.person { none } else { on_duty }
    }

    if day.cover?.verdict == :covered { week.covered.push(day.date) }
    expect @has_sickness or day.cover is none or week.covered.has(day.date)
  }

  for request in requests.filter(is_waiting) {
    expect request.workdays == request.first.through(request.last).count(date => {
      @model.weekdays.any(it => it == date.day)
        and not @model.closed_days.has(date.day)
        and not off_on(@model.days_off, date.day).has(request.person)
    })

    for day in @office.detail(request.id).weeks[0].days {
      @check_day(day, week.replies, asks_on_gaps: false)
    }
  }

  week
}

fn Story.check_day(self, day: CalendarDay, replies: Replies, asks_on_gaps: Bool) {
  planned = day.cover else return
  var taken = day.away + day.off + @model.leavers.keys()
  expect (planned.verdict is :uncoverable) == not can_be_filled(@model.trained.values(), taken)
  expect planned.assignments.map(it => copy it.duty).sorted() == @model.trained.keys().sorted()
  for assignment in planned.assignments {
    name = assignment.person else continue
    expect @model.trained[assignment.duty].has(name) and not taken.has(name)
    expect (assignment.filling is :holder) == (name == @model.holder(assignment.duty, day.date.day))
    taken.push(name)

    // Whoever a calendar is waiting for has really been asked.
    if assignment.filling is :stand_in(reply)
        and (asks_on_gaps or planned.verdict is not :uncoverable) {
      expect replies.get((name, assignment.duty, day.date)) == reply
    }
  }
}

// The stand-ins who are booked are those on the calendar who have said yes and can be spared, and
// those who were booked, can still do it, and have neither been replaced nor gone to another duty.
// That may be their own, if nobody is booked for it, even though the calendar now asks them to move
// again.
fn Story.check_bookings(self, day: CalendarDay, replies: Replies, earlier: Replies) {
  (booked, were_booked) = (booked_on(day.date, replies), booked_on(day.date, earlier))
  firm = (day.cover?.assignments else []).filter(it => @is_firm(day, were_booked, it, waiting: []))
  var expected =
    firm.filter(it => it.filling is not :holder).map(it => (Text(it.person else ""), copy it.duty))
  for (name, duty) in were_booked {
    can_still = @model.can_stand_in(day, name, duty)
    went_back = replies.get((name, duty, day.date)) != :booked
      and @model.trained.any(
        (own, _) => @model.holder(own, day.date.day) == name
          and @model.on_duty(day, were_booked, own) is none
          and not booked.any(it => it.1 == own)
      )
    if can_still and not went_back and not firm.any(it => it.duty == duty or it.person == name) {
      expected.push((name, duty))
    }
  }

  expect booked.sorted() == expected.sorted()
}

// The person has agreed, and so has whoever would take over from them, and so on. `waiting` has the
// duties so far in that chain, which may be a ring.
fn Story.is_firm(
  self,
  day: CalendarDay,
  booked: [(Text, Text)],
  next: Assignment,
  waiting: List<Text>,
) -> Bool {
  if next.filling is not (:holder | :stand_in(:accepted | :booked)) { return false }
  if @is_sent_back(day, booked, next, steps: @model.trained.size) { return true }
  vacated = (day.cover?.assignments else []).first_where(
    it => @model.on_duty(day, booked, it.duty) == next.person
  ) else return true
  waiting.has(vacated.duty) or @is_firm(day, booked, vacated, waiting + [next.duty])
}

fn Story.is_sent_back(
  self,
  day: CalendarDay,
  booked: [(Text, Text)],
  next: Assignment,
  steps: Int,
) -> Bool {
  if next.filling is not :holder or steps == 0 { return false }
  other = @model.on_duty(day, booked, next.duty) else return true
  (day.cover?.assignments else []).any(
    it => it.person == other and @is_sent_back(day, booked, it, steps - 1)
  )
}
