// Plays many short stories about one crowded day, to check who is asked. They call the
// exports with no server, and the checks read only the saved rows.
import calls { Seen }
import random
import time { Date }
import server/backend { Tx }
import server/saved_state
import ./chasing
import ./cover { Reply }
import ./office { march }
import ./replanning
import ./schedule
import ./stand_ins { Answer }
import ./state { Duty, Person, Request, Shift, State, Status }
import ./stories/chance { pick }

test "the asking doesn't stop while a duty is empty and a free colleague hasn't declined it" {
  var day = CrowdedDay(each(0..1000))
  for _ in 0..30 {
    day.step()
    expect day.unasked().is_empty() or day.has_question_for_absence()
  }
}

test "taking back a no costs no colleague a yes or a booking that can still be used" {
  var day = CrowdedDay(each(0..1000))
  for _ in 0..30 {
    day.step()
    for no in day.shifts(:declined) {
      var after = copy day
      after.answer_for(no, :reconsider)
      after.replan()  // The server does this every hour.
      expect day.wasted(after, no.2).is_empty()
    }
  }
}

// People and duties are numbered, and each duty is held by the person who has its number.
type CrowdedDay { db: State = State {}, rng: random.Rng, now: Moment }

fn date() -> Date { march(2) }

fn CrowdedDay.new(seed: Int) -> CrowdedDay {
  var day = CrowdedDay { rng: random.new(u64(seed)), now: march(1).start_of_day() }
  duties = 3 + day.rng.below(3)
  var people = List.filled_by(duties + 2 + day.rng.below(2), it => Text("{it}"))
  for id in people { day.db.people.insert(id, Person { name: id }) }
  for number in 0..duties {
    id: Text = "{number}"
    day.rng.shuffle(edit people)
    trained_ids = people.filter(other => other != id and day.rng.below(2) == 0)
    day.db.duties.insert(id, Duty { name: id, holder_id: id, trained_ids })
  }

  for _ in 0..1 + day.rng.below(3) { day.add_request(:unplanned) }
  day
}

// ## What people do

fn CrowdedDay.tx(edit self, person_id: Str) -> Tx {
  @now += 1s
  saved_state.fake_tx(person_id, @now)
}

fn CrowdedDay.step(edit self) {
  match @rng.below(20) {
    0 => @add_request(:unplanned)
    1 => @add_request(:pending)
    2..=4 => @pass_over()
    5..=7 => @answer(:declined, :reconsider)
    8 => @answer(:accepted, :decline)
    9..=14 => @answer(:asked, :decline)
    else => @answer(:asked, :accept)
  }
}

fn CrowdedDay.add_request(edit self, status: Status) {
  person_id =
    pick(@db.duties.all().keys().filter(it => not @db.requests.has(it)), edit @rng) else return
  @db.requests.insert(person_id, Request {
    person_id,
    first: date(),
    last: date(),
    status,
    made_at: @now,
  })

  @replan()
}

fn CrowdedDay.replan(edit self) {
  var tx = @tx("")
  replanning.replan(edit @db, edit tx, [date()])
}

fn CrowdedDay.pass_over(edit self) {
  (id, request) = pick(@db.requests.all().to_list(), edit @rng) else return
  silent = pick(chasing.replaceable(@db, request, march(1)), edit @rng) else return
  var tx = @tx(request.person_id)
  chasing.pass_over(
    backend.fake_user(request.person_id),
    edit @db,
    edit tx,
    id,
    silent.person_id,
  ) catch e {
    panic("{e}")
  }
}

fn CrowdedDay.answer(edit self, reply: Reply, given: Answer) {
  @answer_for(pick(@shifts(reply), edit @rng) else return, given)
}

fn CrowdedDay.answer_for(edit self, shift: Shift, given: Answer) {
  (_, duty_id, person_id) = shift
  var tx = @tx(person_id)
  favors = stand_ins.mine(backend.fake_user(person_id), @db, tx.now)
  favor = favors.first_where(it => it.duty_id == duty_id) else never
  stand_ins.answer(edit @db, edit tx, Seen.of(favor), [date()], given) catch e { panic("{e}") }
}

// ## What the rows say

fn CrowdedDay.shifts(self, reply: Reply) -> List<Shift> {
  @db.stand_ins.all().keys().filter(shift => @db.stand_ins.get(shift) == reply)
}

fn CrowdedDay.has_yes(self, shift: Shift) -> Bool {
  @db.stand_ins.get(shift) is some(:accepted | :booked)
}

fn CrowdedDay.is_at_work(self, person_id: Str) -> Bool {
  @db.requests.get(person_id)?.status != :unplanned
}

fn CrowdedDay.on_duty(self, duty_id: Str) -> Text? {
  booked = @shifts(:booked)
  if booked.first_where(it => it.1 == duty_id) is some(shift) { return shift.2 }
  if @is_at_work(duty_id) and not booked.any(it => it.2 == duty_id) { duty_id } else { none }
}

// The colleagues who are free, and haven't declined an empty duty that they're trained for.
fn CrowdedDay.unasked(self) -> List<Text> {
  busy = @db.duties.all().keys().filter_map(id => @on_duty(id))
  @db.duties.all().to_list().filter(((id, _)) => @on_duty(id) is none).flat_map(((id, duty)) => {
    duty.trained_ids.filter(person_id => {
      @is_at_work(person_id)
        and not busy.has(person_id)
        and @db.stand_ins.get((date(), id, person_id)) != :declined
    })
  })
}

// Someone is being asked, and not just in case a waiting request is approved.
fn CrowdedDay.has_question_for_absence(self) -> Bool {
  @shifts(:asked).any(((_, _, person_id)) => {
    stand_ins.mine(backend.fake_user(person_id), @db, @now)
      .any(it => it.reply is :asked and it.depends_on.is_empty())
  })
}

// Every way to put people on the duties after these, or leave them empty, that needs no no.
fn CrowdedDay.lineups(self, away: Text?, so_far: List<Text?>) -> List<List<Text?>> {
  duty_id: Text = "{so_far.size}"
  duty = @db.duties.get(duty_id) else return [so_far]
  choices = (duty.trained_ids + [duty.holder_id]).filter(person_id => {
    @is_at_work(person_id)
      and away != person_id
      and not so_far.has(person_id)
      and @db.stand_ins.get((date(), duty_id, person_id)) != :declined
  })

  (choices.map(it => some(copy it)) + [none]).flat_map(it => @lineups(away, so_far + [it]))
}

// The yeses that the day rests on as it stands, or would with a waiting request's person away.
fn CrowdedDay.yeses_in_use(self, away: Text?) -> List<Shift> {
  facts = schedule.day(@db, date(), march(1))
  plan = if away is some(person_id) { facts.without(person_id).plan() } else { facts.plan() }
  if away is not none and plan.verdict is :uncoverable { return [] }
  planned = plan.stand_ins().map(((duty_id, person_id)) => (date(), copy duty_id, copy person_id))
  (planned + if away is none { @shifts(:booked) } else { [] }).filter(it => @has_yes(it))
}

// Some lineup has them all, leaves no holder idle, and fills as many duties as any.
fn CrowdedDay.can_use(self, yeses: [Shift], away: Text?) -> Bool {
  lineups = @lineups(away, [])
  gaps = lineups.map(lineup => lineup.count(it => it is none)).min()
  holders = @db.duties.all().keys().filter(id => @is_at_work(id) and away != id)
  lineups.any(lineup => {
    lineup.count(it => it is none) == gaps
      and holders.all(id => lineup.has(id))
      and yeses.all(((_, duty_id, person_id)) => lineup[duty_id.to_int() else never] == person_id)
  })
}

// What someone's taking back has cost their colleagues, though it could still have been used.
fn CrowdedDay.wasted(self, after: CrowdedDay, person_id: Str) -> List<Shift> {
  hopefuls = @db.requests.all().values().filter(it => it.status is :pending)
  (hopefuls.map(it => some(copy it.person_id)) + [none]).flat_map(away => {
    yeses = @yeses_in_use(away)
    lost = yeses.filter(it => {
      is_unbooked = @shifts(:booked).has(it) and not after.shifts(:booked).has(it)
      it.2 != person_id and (not after.has_yes(it) or (is_unbooked and away is none))
    })

    if lost.is_empty() or after.can_use(yeses, away) { lost } else { [] }
  })
}
