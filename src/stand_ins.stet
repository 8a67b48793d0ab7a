// What someone has been asked to cover, and their answers.
import calls { Seen }
import time { Date }
import server/backend { Now, Tx, User }
import ./access
import ./cover { Reply }
import ./replanning { Cause }
import ./schedule
import ./state { Shift, State }

// The days on which someone is wanted for one duty, for the same reason and with the same reply.
pub data Favor {
  key id: Text,
  duty_id: Text,
  duty: Text,
  holder: Text,
  depends_on: List<Text>,  // It's only needed if one of these people gets leave.
  reply: Reply,
  dates: List<Date> = [],
  may_be_final: Bool = false,  // One of the days has a gap, for which a yes may be booked at once.
}

pub type Answer = accept | decline | reconsider

// What a day needs of its stand-ins. This takes a plan for each request on the day, so it's worked
// out once, and not for each duty.
type Demand { wanted: Map<(Text, Text), Cause>, has_gap: Bool }

fn Demand.new(db: State, date: Date, today: Date) -> Demand {
  Demand {
    wanted: replanning.wanted(db, date, today),
    has_gap: schedule.day(db, date, today).plan().verdict is not :covered,
  }
}

fn favors(db: State, person_id: Str, today: Date) -> List<Favor> {
  var grouped = Map<Text, Favor>(), demands = Map<Date, Demand>()
  for ((date, duty_id, _), reply) in access.own_stand_ins(db, person_id, today) {
    duty = db.duties.get(duty_id) else continue

    // An earlier no would suggest that they aren't on it.
    if db.holds_as_partner(date, duty, person_id) { continue }
    holder_id = db.holder_on(date, duty)
    if not demands.has(date) { demands[date] = Demand(db, date, today) }
    hopefuls: List<Text> = match demands[date].wanted.get((duty_id, person_id)) {
      some(:leave_for(people)) if reply is not :booked => people
      else => []
    }

    id: Text = "{duty_id} {holder_id} {reply.name} {hopefuls.join(" ")}"
    favor = Favor {
      id,
      duty_id,
      duty: duty.name,
      holder: db.name_of(holder_id),
      depends_on: hopefuls.map(it => db.name_of(it)),
      reply,
    }

    edit group = grouped.get_or_insert(id, favor)
    group.dates.push(date)
    if reply is :asked and demands[date].has_gap { group.may_be_final = true }
  }

  grouped.values()
}

export query mine(user: User, db: State, now: Now) -> List<Favor> {
  favors(db, user.id, db.today(now))
}

// Answers for some or all of a favor's days.
export mutation answer(
  edit db: State,
  edit tx: Tx,
  seen: Seen<Favor>,
  dates: List<Date>,
  given: Answer,
) {
  favor = favors(db, tx.user_id, db.today(tx.now)).first_where(it => it.id == seen.value.id)
    else fail calls.not_found("That cover has changed, or is no longer needed.")
  seen.check_unchanged(favor)
  chosen = favor.dates.filter(date => dates.has(date))
  if chosen.is_empty() or chosen.size != dates.size {
    fail calls.invalid("Choose from the days that you were asked about.")
  }

  if given is :reconsider and favor.reply is :declined {
    for date in chosen { note_taking_back(edit db, date, favor.duty_id, tx.user_id) }
  }

  save_reply(
    edit db,
    chosen.map(date => (date, copy favor.duty_id, copy tx.user_id)),
    reply_for(given),
  )

  // An answer books nobody, so only replanning can affect the rules of cover.
  prove every date: Date {
    db.books_once(date) == (old db).books_once(date)
      and db.books_the_able(date) == (old db).books_the_able(date)
      and db.is_covered(date) == (old db).is_covered(date)
  }

  replanning.replan(edit db, edit tx, chosen)
}

// The planner has to know of the no, so that it doesn't give up a colleague's yes to ask them.
fn note_taking_back(edit db: State, date: Date, duty_id: Text, person_id: Text) {
  rows = schedule.stand_ins(db, date)
  if not rows.any(((shift, reply)) => reply.is_yes() and shift.2 != person_id) { return }
  others = (db.taken_back.get(date) else []).filter(it => it != (duty_id, person_id))
  db.taken_back.put(date, others + [(duty_id, person_id)])
}

fn save_reply(edit db: State, shifts: [Shift], reply: Reply) {
  claim identical(db, State { ..old db, stand_ins: db.stand_ins })
  claim every shift: Shift {
    db.stand_ins.row(shift) == (old db).stand_ins.row(shift)
      or (shifts.has(shift) and (old db).stand_ins.row(shift) != :booked)
  }

  claim every shift: Shift {
    if db.stand_ins.row(shift) is some(:accepted | :booked) {
      (old db).stand_ins.row(shift) is some(:asked | :accepted | :booked)
    }
  }

  claim reply is :booked or every date: Date, duty_id: Text, person_id: Text {
    db.is_booked(date, duty_id, person_id) == (old db).is_booked(date, duty_id, person_id)
  }

  for shift in shifts {
    if db.stand_ins.get(shift) == :booked {
      fail calls.forbidden(
        "A colleague's leave now relies on you. If you can't be there, offer the day to a colleague, or ask for it off."
      )
    }

    if reply.is_yes() and db.stand_ins.get(shift) is not some(:asked | :accepted) {
      fail calls.invalid("Take back your no first, and you'll be asked if you're still needed.")
    }

    db.stand_ins.put(shift, reply)
  }
}

// Someone who takes back a no doesn't displace whoever has said yes since. They can be asked again.
table reply_for(given: Answer) -> Reply {
  :accept     => :accepted
  :decline    => :declined
  :reconsider => :asked
}
