// The small department that most scenes are set in. The admin is its manager.
//
//   Duty       Usual holder  Also trained
//   Reception  Ann           Cy, then Di
//   Payroll    Bo            Ann
//   Post       Ed            Cy
//
// So covering Bo takes two moves, and Ann and Bo can't both be away. Nor can Cy and Ed.
import calls { Edit, Seen }
import test_tabs { BrowserTab, css }
import time { Date }
import server/scenarios { TestClient }
import ./absences
import ./account { signed_in }
import ./days_off { Timetable }
import ./decisions
import ./duties { Details }
import ./offers { OpenOffer }
import ./people { invited }
import ./request_views { Detail, Stage }
import ./requests
import ./stand_ins
import ./state { Weekday }

pub type Worker { pub client: TestClient, pub id: Text }

pub type Office {
  pub manager: TestClient,
  pub ann: Worker,
  pub bo: Worker,
  pub cy: Worker,
  pub di: Worker,
  pub ed: Worker,
}

pub fn hired(name: Str) -> Worker {
  (client, id) = invited(name)
  Worker { client, id }
}

pub fn Office.new() -> Office {
  office = Office {
    manager: signed_in("admin"),
    ann: hired("Ann"),
    bo: hired("Bo"),
    cy: hired("Cy"),
    di: hired("Di"),
    ed: hired("Ed"),
  }

  office.add_duty("Reception", office.ann, [office.cy.id, office.di.id])
  office.add_duty("Payroll", office.bo, [office.ann.id])
  office.add_duty("Post", office.ed, [office.cy.id])
  office
}

pub fn Office.add_duty(self, name: Str, holder: Worker, trained_ids: List<Text>) {
  _ = @manager.send(Server.duties.add(Details { name, holder_id: holder.id, trained_ids }))
}

pub fn Office.duty(self, name: Str) -> duties.ListedDuty {
  @manager.send(Server.duties.roster()).duties.first_where(duty => duty.details.name == name)
    else panic("no such duty")
}

// A scene starts on Monday, March 1.
pub fn march(day: Int) -> Date { Date.of(2027, 3, day) else panic("March has no such day") }

// Reads a day in March from the calendar that's on the screen.
pub fn shown_on(tab: BrowserTab, day: Int) -> Text {
  tab.texts(css("[data-date='{march(day)}'] :is(.status, .line)")).join(" / ")
}

// Asks for these days in March, and returns the request's id.
pub fn Worker.ask(self, first: Int, last: Int) -> Text {
  @client.send(Server.requests.ask(march(first), march(last), ""))
}

pub fn Worker.withdraw(self, id: Str) {
  @client.send(
    Server.requests.withdraw(Seen.of(@client.send(Server.request_views.one(id)).standing))
  )
}

pub fn Office.detail(self, id: Str) -> Detail { @manager.send(Server.request_views.one(id)) }
pub fn Office.stage(self, id: Str) -> Stage { @detail(id).summary.stage }

// The call that records an unplanned absence on these days in March.
pub fn recording(person_id: Str, first: Int, last: Int, note: Str = "") -> calls.ExportCall<Text> {
  Server.absences.record(person_id, march(first), march(last), note)
}

// The manager records an absence, and this returns its id.
pub fn Office.record_absence(self, worker: Worker, first: Int, last: Int) -> Text {
  @manager.send(recording(worker.id, first, last))
}

// The call that makes a change to a duty, as it now stands.
pub fn Office.editing(self, name: Str, change: fn(edit Details)) -> calls.ExportCall<Details> {
  duty = @duty(name)
  var details = copy duty.details
  change(edit details)
  Server.duties.update(duty.id, Edit.of(duty.details, details))
}

pub fn Office.edit_duty(self, name: Str, change: fn(edit Details)) {
  _ = @manager.send(@editing(name, change))
}

pub fn Office.train(self, name: Str, trained_ids: List<Text>) {
  @edit_duty(name, duty => { duty.trained_ids = trained_ids })
}

// The call that names a duty's partner.
pub fn Office.sharing(self, name: Str, partner_id: Text?) -> calls.ExportCall<Details> {
  @editing(name, duty => { duty.partner_id = partner_id })
}

pub fn Office.share(self, name: Str, partner: Worker) {
  _ = @manager.send(@sharing(name, partner.id))
}

pub fn Office.timetable(self, person_id: Str) -> Timetable {
  @manager.send(Server.people.list()).first_where(it => it.id == person_id)?.days_off
    else panic("no such person")
}

// The call that gives someone these weekdays off.
pub fn Office.setting(
  self,
  person_id: Str,
  weekdays: List<Weekday>,
  first: Date = march(1),
) -> calls.ExportCall<()> {
  Server.days_off.set(Seen.of(@timetable(person_id)), weekdays, first)
}

pub fn Office.give_days_off(self, worker: Worker, weekdays: List<Weekday>, first: Date = march(1)) {
  @manager.send(@setting(worker.id, weekdays, first))
}

// Each is a duty, a reply and some days in March, as in "Post asked 10 11".
pub fn Worker.favors(self) -> List<Text> {
  @client.send(Server.stand_ins.mine()).map(favor => {
    days = favor.dates.map(date => Text("{date.day}"))
    "{favor.duty} {favor.reply.name} {days.join(" ")}"
  })
}

// Answers all the days of the first question that's open.
pub fn Worker.say(self, answer: stand_ins.Answer) {
  favor = @client.send(Server.stand_ins.mine()).first_where(it => it.reply is :asked)
    else panic("they haven't been asked")
  @client.send(Server.stand_ins.answer(Seen.of(favor), favor.dates, answer))
}

// Presses "I'm free after all" on their first no.
pub fn Worker.take_back_no(self) {
  favor = @client.send(Server.stand_ins.mine()).first_where(it => it.reply is :declined)
    else panic("they haven't declined")
  @client.send(Server.stand_ins.answer(Seen.of(favor), favor.dates, :reconsider))
}

// Offers a day in March that they're booked for.
pub fn Office.offer(self, worker: Worker, day: Int, to: Worker, duty: Str = "Reception") {
  worker.client.send(Server.offers.make(march(day), @duty(duty).id, to.id))
}

// Those that they've made, and then those that they've been made, as in "Post 10 from Cy to Di".
pub fn Worker.offers(self) -> List<Text> {
  mine = @client.send(Server.offers.mine())
  (mine.made + mine.received).map(
    it => Text("{it.duty} {it.date.day} from {it.stand_in} to {it.colleague}")
  )
}

pub fn Worker.offer_of(self, day: Int) -> Seen<OpenOffer> {
  mine = @client.send(Server.offers.mine())
  Seen.of(
    (mine.made + mine.received).first_where(it => it.date == march(day)) else panic("no such offer")
  )
}

pub fn Worker.accept_offer(self, day: Int) { @client.send(Server.offers.accept(@offer_of(day))) }
pub fn Worker.decline_offer(self, day: Int) { @client.send(Server.offers.decline(@offer_of(day))) }

pub fn Office.workers(self) -> List<Worker> { [@ann, @bo, @cy, @di, @ed] }

// Everyone says yes until nobody has a question left.
pub fn Office.all_accept(self) {
  while @workers().first_where(worker => worker.favors().any(it => it.contains("asked")))
      is some(asked) {
    asked.say(:accept)
  }
}

pub fn Office.approval(self, id: Str) -> calls.ExportCall<()> {
  Server.decisions.decide(Seen.of(@detail(id).proposal), :approve, "")
}

pub fn Office.approve(self, id: Str) { @manager.send(@approval(id)) }

// Takes a request all the way to its approval, and returns its id.
pub fn Office.grant(self, worker: Worker, first: Int, last: Int) -> Text {
  id = worker.ask(first, last)
  @all_accept()
  @approve(id)
  id
}
