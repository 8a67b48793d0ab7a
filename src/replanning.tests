// Plays long random stories, and checks the brief's rules after every step against a model that
// tries every assignment.
import calls { Seen }
import server/scenarios { Checkpoint, checkpoint, wait }
import ./calendar
import ./chasing
import ./desk
import ./mailbox { Letter, letters_since }
import ./main { play }
import ./offers
import ./office { Worker, march }
import ./people { invited }
import ./request_views { Summary }
import ./stand_ins { Answer }
import ./stories/chance { pick }
import ./stories/checks { Week, checked_week, is_waiting }
import ./stories/department { Department }
import ./stories/model { Replies, booked_on, names }
import ./wording

test "whatever people do, approved leave stays covered, and no request is left stranded"
    with scenarios {
  set_time_limit(5m)
  seed = each(0..8)
  play(() => {
    var story = Story { department: Department(seed, if seed < 5 { :calm } else { :sickly }) }
    story.tell()
  })
}

test "the rules hold in any department, as duties are edited, people leave and days are closed"
    with scenarios {
  set_time_limit(10m)
  seed = each(8..24)
  play(() => {
    var story = Story { department: Department(seed, :turbulent) }
    story.department.reorganize()
    story.tell()
  })
}

test "the rules hold with part-time weeks and job shares, as those change too" with scenarios {
  set_time_limit(10m)
  seed = each(24..40)
  play(() => {
    var story = Story { department: Department(seed, :part_time) }
    story.department.reorganize()
    for _ in 0..6 { story.department.change_days_off() }
    story.tell()
  })
}

test "the rules hold as booked days are offered and handed over" with scenarios {
  set_time_limit(10m)
  seed = each(40..56)
  play(() => {
    var story = Story {
      department: Department(seed, if seed % 2 == 0 { :part_time } else { :turbulent }),
      has_offers: true,
    }

    story.department.reorganize()
    story.tell()
  })
}

test "whatever changes, the mail agrees with the calendar" with scenarios {
  set_time_limit(10m)
  seed = each(56..68)
  play(() => {
    var story = Story {
      department: Department(seed, if seed % 2 == 0 { :part_time } else { :turbulent }),
    }

    story.department.reorganize()
    story.read_mail()
    story.tell()
  })
}

test "the mail agrees with the requests' stages, as absences and leave end early" with scenarios {
  set_time_limit(5m)
  seed = each(0..12)
  play(() => {
    var story = Story { department: Department(seed, :turbulent) }
    story.department.reorganize()
    story.read_mail()
    story.come_back_early()
  })
}

test calls_for_another_round {
  3, 2, 3 => true   // Someone has been let off.
  2, 2, 2 => false  // Nobody else has.
  2, 3, 2 => true   // Their booking has been given back.
  3, 2, 2 => false  // They've been let off again.
  1, 0, 1 => false  // Nobody is left.
}

// While Meg is booked, the plan puts her on her own duty. Once she isn't, it asks her to move,
// which would have let her keep the booking. She mustn't be left both booked and shown on her own
// duty.
test "someone who is sent back to their own duty isn't left booked for another" {
  var db = State {}
  for name in ["bo", "cy", "gus", "meg"] { db.people.insert(name, state.Person { name }) }
  db.duties.insert("post", state.Duty { name: "Post", holder_id: "meg", trained_ids: ["bo"] })
  vacancies: [(Text, List<Text>)] = [
    ("payroll", ["meg"]),
    ("phones", ["cy", "meg"]),
    ("reception", ["bo"]),
    ("stores", ["gus"]),
  ]
  for (name, trained_ids) in vacancies {
    db.people.insert(name, state.Person { name, has_left: true })
    db.duties.insert(name, state.Duty { name, holder_id: name, trained_ids })
  }

  db.stand_ins.put((march(2), "phones", "meg"), :booked)
  if each(false, true) { db.stand_ins.put((march(2), "stores", "gus"), :booked) }
  replan_day(edit db, march(2), march(1))
  expect not db.stand_ins.has((march(2), "phones", "meg"))
  expect db.stand_ins.get((march(2), "payroll", "meg")) == :asked
}

test "when the last of a chain of stand-ins can't be replaced, the holders all go back at once" {
  var db = State {}
  for name in ["ann", "bo", "cy", "ed"] {
    db.people.insert(name, state.Person { name, has_left: name is "bo" | "cy" })
  }

  for (name, holder_id, stand_in) in [
    ("payroll", "bo", "ann"), ("reception", "ann", "ed"), ("post", "ed", "cy"),
  ] {
    db.duties.insert(name, state.Duty { name, holder_id, trained_ids: [stand_in] })
    db.stand_ins.put((march(2), name, stand_in), :booked)
  }

  replan_day(edit db, march(2), march(1))
  expect db.stand_ins.size() == 0
}

type Story {
  department: Department,
  has_offers: Bool = false,
  offers: List<Offered> = [],
  last_seen: Week = Week {},
  unread: Checkpoint? = none,  // Where the new mail begins, in a story that reads it.
}

data Offered { date: Date, duty: Text, from: Text, to: Text }

fn Story.tell(edit self) {
  @check(may_open_gap: false)
  for step in 1..=90 {
    if step % 30 == 0 {
      @department.let_days_pass(1)
      if @unread is not none { @check(may_open_gap: false) }
    }

    var may_open_gap = @department.life.has_upheavals and @department.rng.below(5) == 0
    if may_open_gap {
      @department.upset()
    } else {
      @act(edit may_open_gap) catch refusal { expect refusal.kind is :invalid | :forbidden }
    }

    @check(may_open_gap)
    if @has_offers { @trade() }
  }
}

// Gil is a manager who never acts, and so is mailed everything that managers are.
fn Story.read_mail(edit self) {
  _ = invited("Gil", :manager)
  wait(1m)  // The mail from setting up goes out first.
  @unread = checkpoint()
}

// Some are away for the week, and others ask for its end. Most questions get a no, and then the
// first come back, one by one.
fn Story.come_back_early(edit self) {
  var away = List<(Worker, Text)>()
  for worker in copy @department.workers {
    match @department.rng.below(3) {
      0 => _ = worker.ask(4 + @department.rng.below(2), 5)
      1 => away.push((worker, @department.office.record_absence(worker, 1, 5)))
      else => {
        id = worker.ask(1, 5)
        @check(may_open_gap: false)
        if @department.office.stage(id) is :ready { @department.office.approve(id) }
        away.push((worker, id))
      }
    }

    @check(may_open_gap: true)
  }

  for _ in 0..12 {
    name = pick(@department.asked(), edit @department.rng) else break
    @department.worker(name).say(if @department.rng.below(4) == 0 { :accept } else { :decline })
    @check(may_open_gap: false)
  }

  @department.let_days_pass(1)
  @check(may_open_gap: false)
  for (worker, id) in away {
    worker.withdraw(id)
    @check(may_open_gap: false)
  }
}

// ## What people do

fn Story.act(edit self, edit may_open_gap: Bool) {
  who = @department.rng.below(@department.workers.size)
  if @department.model.leavers.has(names[who]) { return }
  (office, worker) = (copy @department.office, copy @department.workers[who])
  first = @department.model.today + @department.rng.below(6 - @department.model.today)
  last = min(first + @department.rng.below(2), 5)
  requests = office.manager.send(Server.desk.all_requests())
  match @department.rng.below(13) {
    0..=2 => _ = worker.ask(first, last)
    3 => if pick(requests.filter(it => it.person == names[who]), edit @department.rng)
        is some(own) {
      worker.withdraw(own.id)
    }
    4..=6 => if pick(requests.filter(is_waiting), edit @department.rng) is some(request) {
      expect (office.approve(request.id) fails e and e.kind is :invalid)
        == (request.stage is not :ready)
      for day in @department.days() {
        is_granted = request.stage is :ready and request.first <= day.date <= request.last
        is_off = day.off.has(request.person)
        if is_granted and not is_off and day.cover is some(planned) {
          expect planned.verdict is :covered
        }
      }
    }
    7 if @department.life.has_sickness => {
      _ = office.record_absence(worker, first, first)
      may_open_gap = true
    }
    8 => if pick(requests, edit @department.rng) is some(request)
        and pick(office.detail(request.id).replaceable, edit @department.rng) is some(silent) {
      office.manager.send(Server.chasing.pass_over(request.id, silent.person_id))
    }
    else => for (_, asked) in @department.staff() {
      favor = pick(
        asked.client.send(Server.stand_ins.mine()).filter(it => it.reply is not :booked),
        edit @department.rng,
      ) else continue
      answer = [Answer.accept, :accept, :accept, :decline, :reconsider][@department.rng.below(5)]
      answering = Server.stand_ins.answer(Seen.of(favor), favor.dates, answer)
      if favor.reply is :declined and answer is :accept {
        expect asked.client.send(answering) fails e and e.kind is :invalid
      } else {
        asked.client.send(answering)
      }

      @check(may_open_gap: false)
    }
  }
}

// Someone who is booked offers the day, or their offer is answered or taken back.
fn Story.trade(edit self) {
  replies = copy @last_seen.replies
  (name, duty, date) =
    pick(replies.keys().filter(it => replies[it] is :booked), edit @department.rng) else return
  stand_in = @department.worker(name)
  var expected = booked_on(date, replies), is_exact = true
  if @offers.find_where(it => it.date == date and it.duty == duty) is some(at) {
    to = @offers.remove(at).to
    colleague = @department.worker(to)
    match @department.rng.below(4) {
      0 => stand_in.client.send(Server.offers.take_back(stand_in.offer_of(date.day)))
      1 => colleague.client.send(Server.offers.decline(stand_in.offer_of(date.day)))
      else => {
        colleague.client.send(Server.offers.accept(stand_in.offer_of(date.day)))
        _ = @last_seen.replies.swap_remove((name, duty, date))
        @last_seen.replies[(to, duty, date)] = :booked
        expected = booked_on(date, @last_seen.replies)
        is_exact = @last_seen.covered.has(date)  // Otherwise the gap may be filled afresh too.
      }
    }
  } else {
    to = pick(
      @department.model.trained[duty] + [names[@department.rng.below(names.size)]],
      edit @department.rng,
    ) else never
    offer = Offered { date, duty, from: name, to }
    colleague = @department.worker(to)
    is_possible = @is_possible(offer, replies)
    expect (@department.office.offer(stand_in, date.day, colleague, duty) fails e
        and e.kind is :invalid)
      == not is_possible
    if is_possible { @offers.push(offer) }
  }

  @check(may_open_gap: false)
  expect not is_exact or booked_on(date, @last_seen.replies).sorted() == expected.sorted()
}

// The booking stands, and the colleague is trained, at work and on no duty.
fn Story.is_possible(self, offer: Offered, replies: Replies) -> Bool {
  week = copy @department.office.manager.send(Server.calendar.four_weeks(offer.date))[0]
  day = week.days.first_where(it => it.date == offer.date) else return false
  booked = booked_on(offer.date, replies)
  booked.has((offer.from, offer.duty))
    and @department.model.can_stand_in(day, offer.to, offer.duty)
    and @department.model.trained.keys()
      .all(duty => @department.model.on_duty(day, booked, duty) != offer.to)
}

// ## What has to be true after each step

fn Story.check(edit self, may_open_gap: Bool) {
  week = checked_week(@department, @last_seen)
  for date in @last_seen.covered {
    expect may_open_gap or date.day < @department.model.today or week.covered.has(date)
  }

  if @has_offers { @check_offers(week.replies) }
  if @unread is some(since) {
    mails = letters_since(since)
    @unread = checkpoint()
    @check_news_of_yeses(mails, week.replies)
    @check_news_of_requests(mails, week.ready)
  }

  @last_seen = week
}

// Someone whose yes has gone is told that they're the duty's holder if they are, and never that
// they aren't needed while they're on it.
fn Story.check_news_of_yeses(self, mails: [Letter], replies: Replies) {
  for day in @department.days().filter(it => it.cover is not none) {
    for (name, _) in @department.staff() {
      own = mails.filter(it => it.to == name.lower_ascii()).map(it => copy it.text).join(" ")
      for duty in @department.model.trained.keys() {
        shift: Text = "{duty} on {wording.day(day.date, march(1))}."
        had_agreed = @last_seen.replies.get((name, duty, day.date)) is some(:accepted | :booked)
        is_on_it = @department.model.on_duty(day, booked_on(day.date, replies), duty) == name
        expect not is_on_it or not own.contains("no longer needed for {shift}")
        expect own.contains("now the usual holder of {shift}")
          == (had_agreed and @department.model.holder(duty, day.date.day) == name)
      }
    }
  }
}

// The managers hear once of each request that has become ready to sign, whatever made it so.
fn Story.check_news_of_requests(self, mails: [Letter], ready: [Summary]) {
  expected = ready.filter(it => not @last_seen.ready.any(was => was.id == it.id)).map(it => {
    period = wording.period(it.first, it.last, march(1))
    Text("A request from {it.person} is ready to sign: {period}.")
  })

  heard = mails.filter(it => it.to == "gil" and it.text.contains("ready to sign"))
  expect heard.map(it => copy it.text).sorted() == expected.sorted()
}

fn Story.check_offers(edit self, replies: Replies) {
  @offers = @offers.filter(it => @is_possible(it, replies))
  for (name, worker) in @department.staff() {
    expect worker.offers().sorted()
      == @offers
        .filter(it => it.from == name or it.to == name)
        .map(it => Text("{it.duty} {it.date.day} from {it.from} to {it.to}"))
        .sorted()
  }
}
