// Plays long random stories in the office, and checks the brief's rules after every step against a
// model that tries every assignment.
import calls { Seen }
import random
import server/scenarios { wait }
import ./absences
import ./calendar { CalendarDay }
import ./chasing
import ./cover
import ./desk
import ./main { play }
import ./office { Office, march }
import ./request_views { Summary }
import ./stand_ins { Answer }

const names: List<Text> = ["Ann", "Bo", "Cy", "Di", "Ed"]

// Who can do Reception, Payroll and Post.
const trained: List<List<Text>> = [["Ann", "Cy", "Di"], ["Bo", "Ann"], ["Ed", "Cy"]]

fn can_be_filled(duties: [List<Text>], taken: List<Text>) -> Bool {
  first = duties.first() else return true
  first.any(name => not taken.has(name) and can_be_filled(duties[1..], taken + [name]))
}

test "whatever people do, approved leave stays covered, and no request is left stranded"
    with scenarios {
  set_time_limit(5m)
  seed = each(0..8)
  play(() => {
    office = Office()
    has_sickness = seed >= 5
    var rng = random.new(u64(seed)), today = 1
    for step in 1..=90 {
      if step % 30 == 0 {
        wait(24h)
        today += 1
      }

      act(office, edit rng, today, has_sickness) catch refusal {
        expect refusal.kind is :invalid | :forbidden
      }

      check_everything(office, has_sickness)
    }
  })
}

fn act(office: Office, edit rng: random.Rng, today: Int, has_sickness: Bool) {
  who = rng.below(names.size)
  worker = office.workers()[who]
  first = today + rng.below(6 - today)
  last = min(first + rng.below(2), 5)
  requests = office.manager.send(Server.desk.all_requests())
  match rng.below(13) {
    0..=2 => _ = worker.ask(first, last)
    3 => if pick(requests.filter(it => it.person == names[who]), edit rng) is some(own) {
      worker.withdraw(own.id)
    }
    4..=6 => if pick(requests.filter(is_waiting), edit rng) is some(request) {
      expect (office.approve(request.id) fails e and e.kind is :invalid)
        == (request.stage is not :ready)
    }
    7 if has_sickness =>
      _ = office.manager.send(Server.absences.record(worker.id, march(first), march(first), ""))
    8 => if pick(requests, edit rng) is some(request)
        and pick(office.detail(request.id).replaceable, edit rng) is some(silent) {
      office.manager.send(Server.chasing.pass_over(request.id, silent.person_id))
    }
    else => for asked in office.workers() {
      favor = pick(
        asked.client.send(Server.stand_ins.mine()).filter(it => it.reply is not :booked),
        edit rng,
      ) else continue
      answer = [Answer.accept, :accept, :accept, :decline, :reconsider][rng.below(5)]
      asked.client.send(Server.stand_ins.answer(Seen.of(favor), favor.dates, answer))
    }
  }
}

fn pick<T: Copy + Owned>(items: [T], edit rng: random.Rng) -> T? {
  if items.is_empty() { none } else { items[rng.below(items.size)] }
}

fn is_waiting(request: Summary) -> Bool {
  request.stage is :ready | :finding_cover | :declined | :uncoverable
}

// What each person's own screen says, by name, duty and day.
type Replies = Map<(Text, Text, Date), cover.Reply>

fn check_everything(office: Office, has_sickness: Bool) {
  var replies: Replies = Map()
  for who, worker in office.workers() {
    for favor in worker.client.send(Server.stand_ins.mine()) {
      for date in favor.dates { replies[(names[who], favor.duty, date)] = favor.reply }
    }
  }

  requests = office.manager.send(Server.desk.all_requests())
  for day in office.manager.send(Server.calendar.four_weeks(none))[0].days {
    away =
      requests.filter(it => it.stage is :approved | :unplanned and it.first <= day.date <= it.last)
    expect Set.of(day.away) == Set.of(away.map(it => copy it.person))
    check_day(day, replies, asks_on_gaps: true)
    planned = day.cover else continue
    expect has_sickness or planned.verdict is :covered
    expect planned.assignments.count(it => it.filling is :stand_in(:accepted | :booked))
      == replies.count((key, reply) => key.2 == day.date and reply is :booked)
  }

  for request in requests.filter(is_waiting) {
    for day in office.detail(request.id).weeks[0].days {
      check_day(day, replies, asks_on_gaps: false)
    }
  }
}

fn check_day(day: CalendarDay, replies: Replies, asks_on_gaps: Bool) {
  planned = day.cover else return
  expect (planned.verdict is :uncoverable) == not can_be_filled(trained, day.away)
  var taken = copy day.away
  for i, assignment in planned.assignments {
    name = assignment.person else continue
    expect trained[i].has(name) and not taken.has(name)
    taken.push(name)

    // Whoever a calendar is waiting for has really been asked.
    if assignment.filling is :stand_in(reply)
        and (asks_on_gaps or planned.verdict is not :uncoverable) {
      expect replies.get((name, assignment.duty, day.date)) == reply
    }
  }
}
