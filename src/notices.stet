// Works out who has to hear of a change, by comparing the data before it and after. So no mutation
// can forget to tell someone. Nobody is told of what they did themselves, and no note is ever
// mailed.
import time { Date }
import server/saved_state { Tx }
import ./changes
import ./cover { Verdict }
import ./days_off { Timetable }
import ./notice_mail { Notice }
import ./part_time_news { ShareChange }
import ./replanning
import ./schedule
import ./stand_in_news
import ./state { Duty, Request, State, Status }
import ./wording

pub fn send(before: State, after: State, edit tx: Tx) {
  today = after.today(tx.now)
  dates = changed_days(before, after, today)
  tell_of_days_off(before, after, edit tx, today)
  tell_partners(before, after, edit tx, today)
  tell_stand_ins(before, after, edit tx, today)
  tell_of_decisions(before, after, edit tx, today)
  tell_of_own_absences(before, after, edit tx, today)
  tell_of_progress(before, after, edit tx, dates, today)
  tell_of_gaps(before, after, edit tx, dates, today)
}

// ## What has changed

// The days from today on whose cover may be different now.
fn changed_days(before: State, after: State, today: Date) -> List<Date> {
  if has_department_changed(before, after) { return replanning.days_in_play(after, today) }

  var dates = Set<Date>()
  for ((date, _, _), _, _) in changes.between(before.stand_ins, after.stand_ins) { dates.add(date) }

  // One that's cut short changes the days that it no longer has.
  for (_, was, now) in changed_requests(before, after) {
    for date in (was else now).days() { dates.add(date) }
  }

  dates.into_list().filter(date => date >= today).sorted()
}

// The working days, the days off or the duties are different, or someone has left or come back.
fn has_department_changed(before: State, after: State) -> Bool {
  not after.has_workdays_of(before)
    or not after.has_days_off_of(before)
    or have_duties_changed(before, after)
    or changes.between(before.people, after.people)
      .any(((_, was, now)) => was is not none and was?.has_left != now?.has_left)
}

fn have_duties_changed(before: State, after: State) -> Bool {
  not changes.between(before.duties, after.duties).is_empty()
}

// Each one's id, what it was if it isn't new, and what it is now.
fn changed_requests(before: State, after: State) -> List<(Text, Request?, Request)> {
  changes.between(before.requests, after.requests)
    .filter_map(((id, was, now)) => some((copy id, copy was, copy try now)))
}

// ## Days off and job shares

fn tell_of_days_off(before: State, after: State, edit tx: Tx, today: Date) {
  for (person_id, _, _) in changes.between(before.days_off, after.days_off) {
    timetable = Timetable(after, person_id, today)
    if timetable == Timetable(before, person_id, today) { continue }
    notice_mail.tell(edit tx, person_id, part_time_news.of_days_off(timetable, today))
  }
}

fn tell_partners(before: State, after: State, edit tx: Tx, today: Date) {
  if not have_duties_changed(before, after) and after.has_days_off_of(before) { return }
  for (id, was) in before.duties.all().to_list() {
    (partner_id, now) = (was.partner_id else continue, after.duties.get(id))
    if now?.partner_id == partner_id { continue }
    notice = part_time_news.of_ended_share(was, is_now_holder: now?.holder_id == partner_id)
    notice_mail.tell(edit tx, partner_id, notice)
  }

  for (id, duty) in after.duties.all().to_list() {
    partner_id = duty.partner_id else continue
    change = share_change(before, after, id, duty, today) else continue
    notice = part_time_news.of_share(after, duty, partner_id, change, today)
    notice_mail.tell(edit tx, partner_id, notice)
  }
}

// A partner hears of a new holder only if that brings different days off.
fn share_change(before: State, after: State, id: Str, duty: Duty, today: Date) -> ShareChange? {
  if before.duties.get(id) is not some(earlier) or earlier.partner_id != duty.partner_id {
    return :new_partner
  }

  was = Timetable(before, earlier.holder_id, today)
  now = Timetable(after, duty.holder_id, today)
  if now.present == was.present and now.changes == was.changes { return none }
  if duty.holder_id == earlier.holder_id { :new_days_off } else { :new_holder }
}

// ## Stand-ins

// Each person gets one mail, with a line for each day, under the most pressing of their subjects.
fn tell_stand_ins(before: State, after: State, edit tx: Tx, today: Date) {
  news = stand_in_news.of_offers(before, after, tx.user_id, today)
    + stand_in_news.of_shifts(before, after, today)
  var by_person = Map<Text, List<stand_in_news.Line>>()
  for line in news { by_person.get_or_insert(line.person_id, []).push(line) }
  for person_id, lines in by_person {
    subject = lines.map(line => line.subject).min_by(it => Int(it)) else never
    text = lines.map(line => copy line.text).join("\n")
    notice_mail.tell(edit tx, person_id, Notice { subject: subject.text, text })
  }
}

// ## Requests and absences

table decision_news(status: Status) -> Literal {
  :approved    => "Your leave is approved"
  :turned_down => "Your request was turned down"
  :withdrawn   => "Your absence has been canceled"
  else         => "Your absence has been recorded"
}

fn tell_of_decisions(before: State, after: State, edit tx: Tx, today: Date) {
  for (id, was, request) in changed_requests(before, after) {
    changed = changed_part(was, request)
    notice = about(id, changed, decision_news(changed.status), today)
    notice_mail.tell(edit tx, request.person_id, notice)
  }
}

// Nobody signs an absence, so the other managers hear when one of them records their own.
fn tell_of_own_absences(before: State, after: State, edit tx: Tx, today: Date) {
  for (id, was, request) in changed_requests(before, after) {
    is_new_absence = was is none and request.status is :unplanned
    if not is_new_absence or request.person_id != tx.user_id { continue }
    name = after.name_of(request.person_id)
    news = about(id, request, "{name} has recorded their own absence", today)
    notice_mail.tell_managers(edit tx, Notice { ..news, subject: "A manager is away" })
  }
}

// Cutting a request short withdraws its last days.
fn changed_part(was: Request?, now: Request) -> Request {
  if was is not some(earlier) or earlier.last <= now.last { return now }
  first = now.last.plus_days(1) else panic("it used to end on a later day")
  Request { ..earlier, first, status: :withdrawn }
}

fn about(id: Str, request: Request, subject: Str, today: Date) -> Notice {
  Notice {
    subject,
    text: "{subject}: {wording.period(request.first, request.last, today)}.",
    request_id: id,
  }
}

// A change to a day can make any request that's waiting on it ready to sign, or leave it stuck.
fn tell_of_progress(before: State, after: State, edit tx: Tx, dates: [Date], today: Date) {
  ids = dates.flat_map(date => after.requests.all_with_key(it => it.open_on, date).keys())
  for id in Set.of(ids) {
    request = after.requests.get(id) else continue
    if not after.is_waiting(request, today) { continue }
    verdict = schedule.verdict(after, request, today)
    if verdict is :covered and not was_ready(before, id, tx.now, today) {
      tell_managers_it_is_ready(after, edit tx, id, request, today)
    } else if verdict.is_stuck() and verdict_before(before, id, today) != verdict {
      tell_its_person_it_is_stuck(edit tx, id, request, today)
    }
  }
}

// One that had lapsed wasn't ready, however well it was covered.
fn was_ready(before: State, id: Str, now: Moment, today: Date) -> Bool {
  before.requests.get(id) is some(request)
    and before.is_waiting(request, before.today(now))
    and schedule.verdict(before, request, today) is :covered
}

// A new request has none.
fn verdict_before(before: State, id: Str, today: Date) -> Verdict? {
  schedule.verdict(before, try before.requests.get(id), today)
}

fn tell_managers_it_is_ready(db: State, edit tx: Tx, id: Str, request: Request, today: Date) {
  name = db.name_of(request.person_id)
  news = about(id, request, "A request from {name} is ready to sign", today)
  notice = Notice { ..news, subject: "A request is ready to sign" }
  notice_mail.tell_managers(edit tx, notice, except_id: request.person_id)
}

fn tell_its_person_it_is_stuck(edit tx: Tx, id: Str, request: Request, today: Date) {
  notice = about(id, request, "Cover can't be found for your leave", today)
  notice_mail.tell(edit tx, request.person_id, notice)
}

// ## Days with a gap

fn tell_of_gaps(before: State, after: State, edit tx: Tx, dates: [Date], today: Date) {
  gaps = dates.filter(date => has_gap(after, date, today) and not has_gap(before, date, today))
  if gaps.is_empty() { return }
  days = gaps.map(date => wording.day(date, today))
  text: Text = "There's nobody left to ask for a duty on:\n{days.join("\n")}"
  notice_mail.tell_managers(edit tx, Notice { subject: "A day has lost its cover", text })
}

fn has_gap(db: State, date: Date, today: Date) -> Bool {
  db.is_workday(date) and schedule.day(db, date, today).plan().verdict.is_stuck()
}
