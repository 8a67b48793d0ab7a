// Plays a long random story in a department, and checks the screens after every step. Start here:
// model.tests has what ought to be so, department.tests what the manager does, and checks.tests
// what is compared. The tests are in the folder's other files, by subject.
import calls { CallError, Seen }
import ../chasing
import ../desk
import ../office { Worker }
import ../request_views { Summary }
import ../stand_ins { Answer }
import ./chance { pick }
import ./checks { Week, checked_week, is_waiting }
import ./department { Department }
import ./model { names }

// Makes further checks of its own after each step.
pub trait Watcher {
  watch(edit self, department: Department, earlier: Week, week: Week) fails CallError
}

pub data Unwatched {}

pub Unwatched is Watcher {
  fn watch(edit self, _department: Department, _earlier: Week, _week: Week) {}
}

pub data Story<W: Watcher> { department: Department, watcher: W, last_seen: Week = Week {} }

pub fn tell(take department: Department) {
  var story = Story { department, watcher: Unwatched {} }
  story.tell()
}

pub fn Story.tell(edit self) {
  @tell_with(_ => {})
}

// A story has 90 turns, and a night passes before every thirtieth.
pub fn Story.tell_with(edit self, after_each_turn: fn(edit Story<W>)) {
  @check(may_open_gap: false)
  for turn in 1..=90 {
    if turn % 30 == 0 { @sleep() }
    @take_turn()
    after_each_turn(edit self)
  }
}

pub fn Story.sleep(edit self) {
  @department.let_days_pass(1)
  @check(may_open_gap: false)
}

pub fn Story.check(edit self, may_open_gap: Bool) {
  week = checked_week(@department, @last_seen)
  for date in @last_seen.covered {
    expect may_open_gap or date.day < @department.model.today or week.covered.has(date)
  }

  @watcher.watch(@department, @last_seen, week)
  @last_seen = week
}

// ## What people do

fn Story.take_turn(edit self) {
  var may_open_gap = @department.life.has_upheavals and @department.rng.below(5) == 0
  if may_open_gap {
    @department.upset()
  } else {
    @act(edit may_open_gap) catch refusal { expect refusal.kind is :invalid | :forbidden }
  }

  @check(may_open_gap)
}

fn Story.act(edit self, edit may_open_gap: Bool) {
  (office, today) = (copy @department.office, @department.model.today)
  name = names[@department.rng.below(@department.workers.size)]
  if @department.model.leavers.has(name) { return }
  worker = @department.worker(name)
  first = today + @department.rng.below(6 - today)
  last = min(first + @department.rng.below(2), 5)
  requests = office.manager.send(Server.desk.all_requests())
  match @department.rng.below(13) {
    0..=2 => _ = worker.ask(first, last)
    3 => {
      own = pick(requests.filter(it => it.person == name), edit @department.rng) else return
      worker.withdraw(own.id)
    }
    4..=6 => {
      request = pick(requests.filter(is_waiting), edit @department.rng) else return
      try_to_approve(@department, request)
    }
    7 if @department.life.has_sickness => {
      _ = office.record_absence(worker, first, first)
      may_open_gap = true
    }
    8 => {
      request = pick(requests, edit @department.rng) else return
      silent = pick(office.detail(request.id).replaceable, edit @department.rng) else return
      office.manager.send(Server.chasing.pass_over(request.id, silent.person_id))
    }
    else => for (_, colleague) in @department.staff() { @answer(colleague) }
  }
}

// It's approved just if it was shown as ready, and its days are then covered.
fn try_to_approve(department: Department, request: Summary) {
  expect (department.office.approve(request.id) fails e and e.kind is :invalid)
    == (request.stage is not :ready)
  for day in department.days() {
    is_granted = request.stage is :ready and request.first <= day.date <= request.last
    is_off = day.off.has(request.person)
    if is_granted and not is_off and day.cover is some(planned) {
      expect planned.verdict is :covered
    }
  }
}

// They answer a question, or change an answer that isn't final.
fn Story.answer(edit self, worker: Worker) {
  open = worker.client.send(Server.stand_ins.mine()).filter(it => it.reply is not :booked)
  favor = pick(open, edit @department.rng) else return
  answer = [Answer.accept, :accept, :accept, :decline, :reconsider][@department.rng.below(5)]
  answering = Server.stand_ins.answer(Seen.of(favor), favor.dates, answer)
  if favor.reply is :declined and answer is :accept {
    expect worker.client.send(answering) fails e and e.kind is :invalid
  } else {
    worker.client.send(answering)
  }

  @check(may_open_gap: false)
}
