import calls { CallError }
import server/scenarios { Checkpoint, checkpoint }
import ../mailbox { Letter, letters_since, skip_mail }
import ../main { play }
import ../office { Worker, march }
import ../people { invited }
import ../wording
import ./chance { pick }
import ./checks { Week }
import ./department { Department }
import ./model { booked_on }
import ./story { Story, Watcher }

test "whatever changes, the mail agrees with the calendar" with scenarios {
  set_time_limit(10m)
  seed = each(56..68)
  play(() => {
    var department = Department(seed, if seed % 2 == 0 { :part_time } else { :turbulent })
    department.reorganize()
    var story = Story { department, watcher: MailReader() }
    story.tell()
  })
}

test "the mail agrees with the requests' stages, as absences and leave end early" with scenarios {
  set_time_limit(5m)
  seed = each(0..12)
  play(() => {
    var department = Department(seed, :sickly)
    department.reorganize()
    var story = Story { department, watcher: MailReader() }
    away = send_people_away(edit story)
    mostly_decline(edit story)
    story.sleep()
    for (worker, id) in away {
      worker.withdraw(id)
      story.check(may_open_gap: false)
    }
  })
}

// ## What people do

// Some ask for the end of the week, and the others for all of it, or fall ill for it. Returns those
// others, with their requests' ids.
fn send_people_away(edit story: Story<MailReader>) -> List<(Worker, Text)> {
  office = copy story.department.office
  var away = List<(Worker, Text)>()
  for worker in copy story.department.workers {
    match story.department.rng.below(3) {
      0 => _ = worker.ask(4 + story.department.rng.below(2), 5)
      1 => away.push((worker, office.record_absence(worker, 1, 5)))
      else => {
        id = worker.ask(1, 5)
        story.check(may_open_gap: false)
        if office.stage(id) is :ready { office.approve(id) }
        away.push((worker, id))
      }
    }

    story.check(may_open_gap: true)
  }

  away
}

fn mostly_decline(edit story: Story<MailReader>) {
  for _ in 0..12 {
    name = pick(story.department.asked(), edit story.department.rng) else break
    is_willing = story.department.rng.below(4) == 0
    story.department.worker(name).say(if is_willing { :accept } else { :decline })
    story.check(may_open_gap: false)
  }
}

// ## What the mail has to say

type MailReader { unread: Checkpoint }

// Gil is a manager who never acts, and so is mailed everything that managers are.
fn MailReader.new() -> MailReader {
  _ = invited("Gil", :manager)
  MailReader { unread: skip_mail() }
}

MailReader is Watcher {
  fn watch(edit self, department: Department, earlier: Week, week: Week) fails CallError {
    letters = letters_since(@unread)
    @unread = checkpoint()
    check_news_of_yeses(department, letters, earlier, week)
    check_news_of_requests(letters, earlier, week)
  }
}

// Someone whose yes has gone is told that they're the duty's holder if they are, and never that
// they aren't needed while they're on it.
fn check_news_of_yeses(department: Department, letters: [Letter], earlier: Week, week: Week) {
  model = department.model
  for day in department.days().filter(it => it.cover is not none) {
    for (name, _) in department.staff() {
      own = letters.filter(it => it.to == name.lower_ascii()).map(it => copy it.text).join(" ")
      for duty in model.trained.keys() {
        shift: Text = "{duty} on {wording.day(day.date, march(1))}."
        had_agreed = earlier.replies.get((name, duty, day.date)) is some(:accepted | :booked)
        is_on_it = model.on_duty(day, booked_on(day.date, week.replies), duty) == name
        expect not is_on_it or not own.contains("no longer needed for {shift}")
        expect own.contains("now the usual holder of {shift}")
          == (had_agreed and model.holder(duty, day.date.day) == name)
      }
    }
  }
}

// The managers hear once of each request that has become ready to sign, whatever made it so.
fn check_news_of_requests(letters: [Letter], earlier: Week, week: Week) {
  expected = week.ready.filter(it => not earlier.ready.any(was => was.id == it.id)).map(it => {
    period = wording.period(it.first, it.last, march(1))
    Text("A request from {it.person} is ready to sign: {period}.")
  })

  heard = letters.filter(it => it.to == "gil" and it.text.contains("ready to sign"))
  expect heard.map(it => copy it.text).sorted() == expected.sorted()
}
