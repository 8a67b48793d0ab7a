// Works out who has to hear of a change, by comparing the data before it and after. So no mutation
// can forget to tell someone. Nobody is told of what they did themselves, and no note is ever
// mailed.
import time { Date }
import server/saved_state { Tx }
import ./cover { Reply }
import ./days_off { Timetable }
import ./notice_mail { Notice }
import ./replanning
import ./schedule
import ./state { Request, State, Status, Weekday }
import ./wording

pub fn send(before: State, after: State, edit tx: Tx) {
  today = after.today(tx.now)
  dates = changed_days(before, after, today)
  tell_of_days_off(before, after, edit tx, today)
  tell_stand_ins(before, after, edit tx, today)
  tell_of_decisions(before, after, edit tx, today)
  tell_of_own_absences(before, after, edit tx, today)
  tell_of_progress(before, after, edit tx, dates, today)
  tell_of_gaps(before, after, edit tx, dates, today)
}

// The days from today on whose cover may be different now.
fn changed_days(before: State, after: State, today: Date) -> List<Date> {
  is_same_department = after.has_workdays_of(before)
    and after.has_days_off_of(before)
    and after.duties.all_changes(before.duties, (_, _, _) => false)
    and after.people.all_changes(
      before.people,
      (_, was, now) => was is none or was?.has_left == now?.has_left,
    )
  if not is_same_department { return replanning.days_in_play(after, today) }

  var dates = Set<Date>()
  _ = after.stand_ins.all_changes(before.stand_ins, ((date, _, _), _, _) => {
    dates.add(date)
    true
  })

  for (_, request) in changed_requests(before, after) {
    for date in request.first.through(request.last) { dates.add(date) }
  }

  dates.into_list().filter(date => date >= today).sorted()
}

fn changed_requests(before: State, after: State) -> List<(Text, Request)> {
  var changed = List<(Text, Request)>()
  _ = after.requests.all_changes(before.requests, (id, _, now) => {
    if now is some(request) { changed.push((id, request)) }
    true
  })

  changed
}

fn tell_of_days_off(before: State, after: State, edit tx: Tx, today: Date) {
  _ = after.days_off.all_changes(before.days_off, (person_id, _, _) => {
    timetable = Timetable(after, person_id, today)
    if timetable == Timetable(before, person_id, today) { return true }
    var text: Text = "You now {describe_week(timetable.present)}."
    for change in timetable.changes {
      text.add("\nFrom {wording.day(change.first, today)}, you {describe_week(change.weekdays)}.")
    }

    notice_mail.tell(edit tx, person_id, Notice { subject: "Your days off have changed", text })
    true
  })
}

fn describe_week(off: [Weekday]) -> Text {
  if off.is_empty() { "work full-time" } else { "have {wording.weekdays(off)} off" }
}

table stand_in_news(was: Reply?, now: Reply?) -> Literal? {
  none                             | some(:asked)    => "Can you cover"
  some(:accepted)                  | some(:booked)   => "You're confirmed for"
  some(:booked)                    | some(:accepted) => "It now depends on a manager's decision whether you're needed for"
  some(:accepted) or some(:booked) | none            => "You're no longer needed for"
  _                                | _               => none
}

// Their yes is no longer needed, but they are.
fn takes_over(db: State, date: Date, duty_id: Str, person_id: Str) -> Bool {
  duty = db.duties.get(duty_id) else return false
  db.holds_as_partner(date, duty, person_id) and not db.is_off(date, person_id)
}

// Each person gets one mail, with a line for each day.
fn tell_stand_ins(before: State, after: State, edit tx: Tx, today: Date) {
  var lines = Map<Text, List<Text>>(), asked = Set<Text>()
  _ = after.stand_ins.all_changes(before.stand_ins, ((date, duty_id, person_id), was, now) => {
    var news = stand_in_news(was, now) else return true
    if now is none and takes_over(after, date, duty_id, person_id) {
      news = "As its partner, you're now the usual holder of"
    }

    duty = if now is none { before.duty_name(duty_id) } else { after.duty_name(duty_id) }
    lines.get_or_insert(person_id, [])
      .push("{news} {duty} on {wording.day(date, today)}{if now == :asked { "?" } else { "." }}")
    if now == :asked { asked.add(person_id) }
    true
  })

  for person_id, news in lines {
    subject = if asked.has(person_id) { "Can you stand in?" } else { "Your cover has changed" }
    notice_mail.tell(edit tx, person_id, Notice { subject, text: news.join("\n") })
  }
}

table decision_news(status: Status) -> Literal {
  :approved    => "Your leave is approved"
  :turned_down => "Your request was turned down"
  :withdrawn   => "Your absence has been canceled"
  else         => "Your absence has been recorded"
}

fn tell_of_decisions(before: State, after: State, edit tx: Tx, today: Date) {
  for (id, request) in changed_requests(before, after) {
    changed = changed_part(before.requests.get(id), request)
    notice = about(id, changed, decision_news(changed.status), today)
    notice_mail.tell(edit tx, request.person_id, notice)
  }
}

// Nobody signs an absence, so the other managers hear when one of them records their own.
fn tell_of_own_absences(before: State, after: State, edit tx: Tx, today: Date) {
  for (id, request) in changed_requests(before, after) {
    is_new_absence = request.status is :unplanned and not before.requests.has(id)
    if not is_new_absence or request.person_id != tx.user_id { continue }
    name = after.name_of(request.person_id)
    news = about(id, request, "{name} has recorded their own absence", today)
    notice_mail.tell_managers(edit tx, Notice { ..news, subject: "A manager is away" })
  }
}

// Cutting a request short withdraws its last days.
fn changed_part(was: Request?, now: Request) -> Request {
  if was is not some(earlier) or earlier.last <= now.last { return now }
  first = now.last.plus_days(1) else panic("it used to end on a later day")
  Request { ..earlier, first, status: :withdrawn }
}

fn about(id: Str, request: Request, subject: Str, today: Date) -> Notice {
  Notice {
    subject,
    text: "{subject}: {wording.period(request.first, request.last, today)}.",
    request_id: id,
  }
}

// Managers hear when a request becomes ready to sign, and its person hears if it gets stuck.
fn tell_of_progress(before: State, after: State, edit tx: Tx, dates: [Date], today: Date) {
  for id in Set.of(
    dates.flat_map(date => after.requests.all_with_key(it => it.open_on, date).keys())
  ) {
    request = after.requests.get(id) else continue
    if not after.is_waiting(request, today) { continue }
    was = before.requests.get(id).map(earlier => schedule.verdict(before, earlier, today))
    now = schedule.verdict(after, request, today)
    if now is :covered and was != :covered {
      news = about(
        id,
        request,
        "A request from {after.name_of(request.person_id)} is ready to sign",
        today,
      )
      notice = Notice { ..news, subject: "A request is ready to sign" }
      notice_mail.tell_managers(edit tx, notice, except_id: request.person_id)
    } else if now.is_stuck() and was != now {
      notice_mail.tell(
        edit tx,
        request.person_id,
        about(id, request, "Cover can't be found for your leave", today),
      )
    }
  }
}

fn tell_of_gaps(before: State, after: State, edit tx: Tx, dates: [Date], today: Date) {
  gaps = dates.filter(date => has_gap(after, date, today) and not has_gap(before, date, today))
  if gaps.is_empty() { return }
  days = gaps.map(date => wording.day(date, today))
  text: Text = "There's nobody left to ask for a duty on:\n{days.join("\n")}"
  notice_mail.tell_managers(edit tx, Notice { subject: "A day has lost its cover", text })
}

fn has_gap(db: State, date: Date, today: Date) -> Bool {
  db.is_workday(date) and schedule.day(db, date, today).plan().verdict.is_stuck()
}
