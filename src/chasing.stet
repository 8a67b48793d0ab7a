// A stand-in who never answers mustn't hold up a request that someone else could cover.
import calls
import time { Date }
import server/backend { Tx, User }
import ./access
import ./cover { Day }
import ./replanning
import ./schedule
import ./state { Request, State }

pub data Awaited { key person_id: Text, person: Text }

// Those whose answers a request is waiting for, though someone else could be asked instead.
pub fn replaceable(db: State, request: Request, today: Date) -> List<Awaited> {
  if not db.is_live(request, today) { return [] }
  var found = Set<Text>()
  for date in db.workdays(request).filter(it => it >= today) {
    facts = schedule.day(db, date, today).without(request.person_id)
    for key in facts.plan().stand_ins() {
      if facts.replies.get(key) == :asked and can_do_without(facts, key.1) { found.add(key.1) }
    }
  }

  found.map(person_id => Awaited { person_id, person: db.name_of(person_id) })
}

fn can_do_without(facts: Day, person_id: Str) -> Bool {
  var other = copy facts
  other.pass_over(person_id)
  not other.plan().posts
    .any(post => post.person_id == person_id and post.filling is :stand_in(:asked))
}

// This isn't a no. They go to the back of the line, and are asked again when everyone ahead of them
// has declined or been passed over.
export mutation pass_over(user: User, edit db: State, edit tx: Tx, id: Text, person_id: Text) {
  request = access.request(db, user, id)
  if not replaceable(db, request, db.today(tx.now)).any(it => it.person_id == person_id) {
    fail calls.invalid("They've just answered, or there's nobody else to ask.")
  }

  // The line is ordered by these times, and the clock may stand still or be set back.
  at = if db.passed_over.all().values().max() is some(latest) {
    max(tx.now, latest + 1ms)
  } else {
    tx.now
  }

  db.passed_over.put((id, person_id), at)
  prove every date: Date {
    db.is_covered(date) == (old db).is_covered(date)
      and db.books_the_able(date) == (old db).books_the_able(date)
  }

  replanning.replan_request(edit db, edit tx, request)
}
