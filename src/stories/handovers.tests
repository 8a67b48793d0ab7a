import calls { CallError }
import time { Date }
import server/scenarios
import ../calendar
import ../main { play }
import ../offers
import ./chance { pick }
import ./checks { Week }
import ./department { Department }
import ./model { Replies, booked_on, names }
import ./story { Story, Watcher }

test "the rules hold as booked days are offered and handed over" with scenarios {
  set_time_limit(10m)
  seed = each(40..56)
  play(() => {
    var department = Department(seed, if seed % 2 == 0 { :part_time } else { :turbulent })
    department.reorganize()
    var story = Story { department, watcher: OpenOffers {} }
    story.tell_with(it => trade(edit it))
  })
}

data Offered { date: Date, duty: Text, from: Text, to: Text }

// The offers that ought to be open.
data OpenOffers { offers: List<Offered> = [] }

OpenOffers is Watcher {
  // An offer lasts while it's possible, and just its two people see it.
  fn watch(edit self, department: Department, _earlier: Week, week: Week) fails CallError {
    @offers = @offers.filter(it => is_possible(department, it, week.replies))
    for (name, worker) in department.staff() {
      expect worker.offers().sorted()
        == @offers
          .filter(it => it.from == name or it.to == name)
          .map(it => Text("{it.duty} {it.date.day} from {it.from} to {it.to}"))
          .sorted()
    }
  }
}

// The booking stands, and the colleague is trained, at work and on no duty.
fn is_possible(department: Department, offer: Offered, replies: Replies) -> Bool {
  week = copy department.office.manager.send(Server.calendar.four_weeks(offer.date))[0]
  day = week.days.first_where(it => it.date == offer.date) else return false
  (model, booked) = (department.model, booked_on(offer.date, replies))
  booked.has((offer.from, offer.duty))
    and model.can_stand_in(day, offer.to, offer.duty)
    and model.trained.keys().all(duty => model.on_duty(day, booked, duty) != offer.to)
}

// ## What people do

// Someone who is booked offers the day, or their offer is answered or taken back. Only a yes
// changes the day's bookings.
fn trade(edit story: Story<OpenOffers>) {
  replies = copy story.last_seen.replies
  bookings = replies.keys().filter(it => replies[it] is :booked)
  (name, duty, date) = pick(bookings, edit story.department.rng) else return
  var is_exact = true
  if story.watcher.offers.find_where(it => it.date == date and it.duty == duty) is some(at) {
    offer = story.watcher.offers.remove(at)
    if end_offer(edit story.department, offer) is :accepted {
      _ = story.last_seen.replies.swap_remove((name, duty, date))
      story.last_seen.replies[(offer.to, duty, date)] = :booked
      is_exact = story.last_seen.covered.has(date)  // Otherwise the gap may be filled afresh too.
    }
  } else {
    try_to_offer(edit story, name, duty, date)
  }

  expected = booked_on(date, story.last_seen.replies)
  story.check(may_open_gap: false)
  expect not is_exact or booked_on(date, story.last_seen.replies).sorted() == expected.sorted()
}

// The offer is refused just if it isn't possible.
fn try_to_offer(edit story: Story<OpenOffers>, from: Str, duty: Str, date: Date) {
  edit department = story.department
  anyone = names[department.rng.below(names.size)]
  to = pick(department.model.trained[duty] + [anyone], edit department.rng) else never
  offer = Offered { date, duty, from, to }
  is_allowed = is_possible(department, offer, story.last_seen.replies)
  (stand_in, colleague) = (department.worker(from), department.worker(to))
  expect (department.office.offer(stand_in, date.day, colleague, duty) fails e
      and e.kind is :invalid)
    == not is_allowed
  if is_allowed { story.watcher.offers.push(offer) }
}

type Ending = taken_back | declined | accepted

fn end_offer(edit department: Department, offer: Offered) -> Ending {
  (stand_in, colleague) = (department.worker(offer.from), department.worker(offer.to))
  ending = [Ending.taken_back, :declined, :accepted, :accepted][department.rng.below(4)]
  seen = stand_in.offer_of(offer.date.day)
  match ending {
    :taken_back => stand_in.client.send(Server.offers.take_back(seen))
    :declined => colleague.client.send(Server.offers.decline(seen))
    :accepted => colleague.client.send(Server.offers.accept(seen))
  }

  ending
}
