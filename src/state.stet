// What the server saves. rules.stet says how it may change.
part cover_rules
part rota
part rota_terms
part rules

import time { Date }
import tzdata
import unicode
import server/members
import server/private_rows { Private }
import server/saved_state
import server/store
import ./cover { Reply }
import ./notices
import ./offers
import ./roles { Role }

// A form shows the message that follows each `where`.
pub type UserName = Text
  where not it.is_blank() and it.char_count() <= 100, "Enter a name of up to 100 characters."

// Two names count as the same if they differ only in capitals and spacing.
pub fn name_key(name: Str) -> Text { unicode.words(unicode.name_key(name)).join(" ") }

// Someone who has left keeps their row, so that old records still have their name.
pub data Person { name: UserName, has_left: Bool = false }

pub type DutyName = Text
  where not it.is_blank() and it.char_count() <= 60, "Name the duty, in up to 60 characters."

// `trained_ids` are the others who can do it, in the order that the manager would ask them.
pub data Duty {
  name: DutyName,
  holder_id: Text,
  trained_ids: List<Text> = [],
  partner_id: Text? = none,
} where partner_id is not some(id) or trained_ids.has(id)

pub data DutyIndexes { holder: store.Index<Text> }

pub DutyIndexes is store.Indexes<Text, Duty> {
  // Nobody holds or shares more than one duty.
  fn add_keys(edit self, _id: Text, duty: Duty) {
    @holder.add_unique(duty.holder_id)
    if duty.partner_id is some(partner_id) { @holder.add_unique(partner_id) }
  }
}

// Monday is 1.
pub type Weekday = Int where 1 <= it <= 7

// The weekdays that someone doesn't work, from `first` until their next change.
pub data DaysOff { first: Date, weekdays: List<Weekday> }

pub type Occasion = Text
  where not it.is_blank() and it.char_count() <= 60, "Name the occasion, in up to 60 characters."

// An `unplanned` absence is recorded by a manager, and is never asked for or approved.
pub type Status = pending | approved | unplanned | turned_down | withdrawn

pub data Request {
  person_id: Text,
  first: Date,
  last: Date,
  status: Status,
  made_at: Moment,
  decided_by: Text? = none,
} where first <= last

pub fn Request.is_away(self) -> Bool { @status is :approved | :unplanned }
pub fn Request.is_open(self) -> Bool { @is_away() or @status is :pending }

pub fn Request.days(self) -> List<Date> {
  claim every date: Date { result.has(date) == (@first <= date <= @last) }

  @first.through(@last)
}

pub data RequestIndexes { person: store.Index<Text>, open_on: store.Index<Date> }

pub RequestIndexes is store.Indexes<Text, Request> {
  fn add_keys(edit self, _id: Text, request: Request) {
    claim every date: Date {
      @open_on.has(date)
        == ((old @open_on).has(date)
          or (request.is_open() and request.first <= date <= request.last))
    }

    @person.add(request.person_id)
    if not request.is_open() { return }
    days = request.days()
    for done, day in days {
      invariant every date: Date {
        @open_on.has(date) == ((old @open_on).has(date) or days[..done].has(date))
      }

      @open_on.add(day)
    }
  }
}

pub type Note = Text where it.char_count() <= 500, "Keep the note to 500 characters."

// Why someone wants leave, and what their manager said. Either may be about their health.
pub data Notes { reason: Note = "", reply: Note = "" }

// A day, a duty's id and a person's id.
pub type Shift = (Date, Text, Text)

pub data StandInIndexes { person: store.Index<Text> }

pub StandInIndexes is store.Indexes<Shift, Reply> {
  fn add_keys(edit self, shift: Shift, _reply: Reply) { @person.add(shift.2) }
}

// A booked stand-in would like a colleague to take over the day.
pub data Offer { stand_in_id: Text, colleague_id: Text }

pub type State {
  pub weekdays: List<Weekday> = [1, 2, 3, 4, 5],
  pub time_zone: Text? = none,  // With none, the department goes by UTC.
  pub closed_days: store.Table<Date, Occasion> = store.Table(),
  pub people: store.Table<Text, Person> = store.Table(),  // by account id
  pub days_off: store.Table<Text, List<DaysOff>> = store.Table(),  // by account id, earliest first
  pub duties: store.Table<Text, Duty, store.InMemory, DutyIndexes> = store.Table(),  // by id
  // by id
  pub requests: store.Table<Text, Request, store.InMemory, RequestIndexes> = store.Table(),
  pub notes: store.Table<Text, Private<Notes>> = store.Table(),  // by request id
  pub stand_ins: store.Table<Shift, Reply, store.InMemory, StandInIndexes> = store.Table(),
  pub passed_over: store.Table<(Text, Text), Moment> = store.Table(),  // by request and stand-in
  pub offers: store.Table<(Date, Text), Offer> = store.Table(),        // by day and duty

  // By day, the duty and person of each no that was taken back after a colleague's yes, in order.
  pub taken_back: store.Table<Date, List<(Text, Text)>> = store.Table(),
}

pub State is store.Tables

pub fn State.name_of(self, person_id: Str) -> Text { @people.get(person_id)?.name else "" }

pub fn State.duty_name(self, duty_id: Str) -> Text { @duties.get(duty_id)?.name else "" }

pub fn State.is_employed(self, person_id: Str) -> Bool { @people.get(person_id)?.has_left == false }

// In alphabetical order, and without those who have left.
pub fn State.staff_names(self, is_wanted: fn(Str) -> Bool) -> List<Text> {
  @people.all()
    .keys()
    .filter(id => is_wanted(id) and @is_employed(id))
    .map(id => @name_of(id))
    .sorted()
}

pub fn State.today(self, now: Moment) -> Date {
  tzdata.load(@time_zone else "UTC")?.to_local(now).date else time.date(now)
}

pub fn State.is_workday(self, date: Date) -> Bool {
  @weekdays.has(date.weekday()) and not @closed_days.has(date)
}

pub fn State.is_off(self, date: Date, person_id: Str) -> Bool {
  @days_off.get(person_id) is some(history) and has_day_off(history, date)
}

pub fn has_day_off(history: [DaysOff], date: Date) -> Bool {
  history.last_where(it => it.first <= date) is some(current)
    and current.weekdays.has(date.weekday())
}

// On the holder's days off, a duty's partner is its usual holder.
pub fn State.holder_on(self, date: Date, duty: Duty) -> Text {
  if duty.partner_id is some(partner_id) and @is_off(date, duty.holder_id) { return partner_id }
  duty.holder_id
}

pub fn State.holds_as_partner(self, date: Date, duty: Duty, person_id: Str) -> Bool {
  duty.partner_id == person_id and @holder_on(date, duty) == person_id
}

pub fn State.has_days_off_of(self, earlier: State) -> Bool {
  @days_off.all_changes(earlier.days_off, (_, _, _) => false)
}

pub fn State.has_workdays_of(self, earlier: State) -> Bool {
  @weekdays == earlier.weekdays
    and @time_zone == earlier.time_zone
    and @closed_days.all_changes(earlier.closed_days, (_, _, _) => false)
}

// A request's working days, which leave out its person's days off.
pub fn State.workdays(self, request: Request) -> List<Date> {
  claim every date: Date {
    result.has(date)
      == (request.first <= date <= request.last
        and @is_workday(date)
        and not @is_off(date, request.person_id))
  }

  request.days().filter(date => @is_workday(date) and not @is_off(date, request.person_id))
}

// A request that hasn't been decided lapses when its first day has passed, or its person has left.
pub fn State.is_waiting(self, request: Request, today: Date) -> Bool {
  request.status is :pending and request.first >= today and @is_employed(request.person_id)
}

pub fn State.is_live(self, request: Request, today: Date) -> Bool {
  request.is_away() or @is_waiting(request, today)
}

// Finds another of the person's requests that's live, and shares a day with this one. Someone can
// fall ill on a day that they've asked for, so unplanned absences are compared only with each
// other.
pub fn State.overlap(self, id: Str, request: Request, today: Date) -> Request? {
  for row in @requests.all_with_key(it => it.person, request.person_id) {
    other = row.value()
    is_same_kind = (other.status is :unplanned) == (request.status is :unplanned)
    counts = row.key() != id and is_same_kind and @is_live(other, today)
    if counts and other.first <= request.last and request.first <= other.last { return other }
  }

  none
}

pub const database = saved_state.Database<State>.new()

// Users sign in with an email address that they've shown is theirs. Their session is in a cookie.
pub const store_options: saved_state.Options = saved_state.Options {
  members: members.Options {
    token_transport: :cookie,
    names: :confirmed_emails,
    // So that an admin who leaves can be removed by another. Any admin can then demote or disable
    // the rest, so say that in your README.
    top_role: Role.admin.rank(),
  },
}
