// The duties that have to be filled on every working day, and who can do each.
import calls { Edit, Seen }
import time { Date }
import unicode
import server/backend { Staff, Tx, User }
import ./replanning
import ./state { Duty, DutyName, State }

pub data Colleague { key id: Text, name: Text, has_left: Bool }

pub data Details {
  name: DutyName,
  holder_id: Text,
  trained_ids: List<Text> = [],
  partner_id: Text? = none,
}

pub data ListedDuty { key id: Text, details: Details }
pub data Roster { duties: List<ListedDuty>, people: List<Colleague> }

fn Details.new(duty: Duty) -> Details {
  Details {
    name: duty.name,
    holder_id: duty.holder_id,
    trained_ids: duty.trained_ids,
    partner_id: duty.partner_id,
  }
}

export query roster(_user: User, db: State) -> Roster {
  Roster {
    duties: db.duties.all().map(row => ListedDuty { id: row.key(), details: Details(row.value()) }),
    people: db.people.all().map(row => Colleague {
      id: row.key(),
      name: row.value().name,
      has_left: row.value().has_left,
    }),
  }
}

export mutation add(_: Staff, edit db: State, edit tx: Tx, details: Details) -> Text {
  id = tx.new_id()
  db.duties.insert(id, checked(db, id, details))
  replanning.replan_all(edit db, edit tx)
  id
}

export mutation update(
  _: Staff,
  edit db: State,
  edit tx: Tx,
  id: Text,
  change: Edit<Details>,
) -> Details {
  duty = checked(db, id, change.over(Details(saved_duty(db, id))))
  db.duties.put(id, duty)
  prove if identical(db.duties.row(id), (old db).duties.row(id)) {
    every date: Date { db.is_covered(date) == (old db).is_covered(date) }
  }

  replanning.replan_all(edit db, edit tx)
  Details(duty)
}

export mutation remove(_: Staff, edit db: State, edit tx: Tx, seen: Seen<ListedDuty>) {
  id = seen.value.id
  seen.check_unchanged(ListedDuty { id, details: Details(saved_duty(db, id)) })
  db.duties.remove(id)
  prove every date: Date { db.is_covered(date) or not (old db).is_covered(date) }
  replanning.replan_all(edit db, edit tx)
}

fn saved_duty(db: State, id: Str) -> Duty {
  db.duties.get(id) else fail calls.not_found("That duty has been removed.")
}

// Returns the duty to save under `id`, or tells the manager what's wrong with it.
fn checked(db: State, id: Str, details: Details) -> Duty {
  Details { name, holder_id, trained_ids, partner_id } = details

  // A leaver's duty stays in their name until it has a new holder, and may need other stand-ins.
  is_new_holder = db.duties.get(id)?.holder_id != holder_id
  if is_new_holder and not db.is_employed(holder_id) {
    fail calls.invalid("Choose a usual holder who works here.")
  }

  if not trained_ids.all(person_id => db.people.has(person_id)) {
    fail calls.invalid("Choose stand-ins from the list of people.")
  }

  if partner_id is some(person_id) {
    if person_id == holder_id or not trained_ids.has(person_id) {
      fail calls.invalid("Choose a partner from the others who can do it.")
    }

    if db.duties.get(id)?.partner_id != person_id and not db.is_employed(person_id) {
      fail calls.invalid("Choose a partner who works here.")
    }
  }

  for row in db.duties.all() {
    if row.key() == id { continue }
    other = row.value()
    if unicode.name_key(other.name) == unicode.name_key(name) {
      fail calls.invalid("There's already a duty called {other.name}.")
    }

    check_is_not_on(db, other, holder_id)
    if partner_id is some(person_id) { check_is_not_on(db, other, person_id) }
  }

  var others = List<Text>()
  for person_id in trained_ids {
    if person_id != holder_id and not others.has(person_id) { others.push(person_id) }
  }

  Duty { name, holder_id, trained_ids: others, partner_id }
}

fn check_is_not_on(db: State, duty: Duty, person_id: Str) {
  if duty.holder_id != person_id and duty.partner_id != person_id { return }
  verb = if duty.holder_id == person_id { "holds" } else { "shares" }
  fail calls.invalid(
    "{db.name_of(person_id)} already {verb} {duty.name}, and nobody does two duties in a day."
  )
}
