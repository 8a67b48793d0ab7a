// The people in a story, on a running server, and the changes that their manager makes at random.
// Each change is made to the model too. A story is set in the week of March 1.
import calls { Edit, Seen }
import random
import server/scenarios { wait }
import ../account { signed_in }
import ../calendar { CalendarDay }
import ../desk
import ../duties { Details }
import ../office { Office, Worker, hired, march }
import ../people { invited }
import ../request_views { Summary }
import ../state { Weekday }
import ../workdays { Workweek }
import ./model { Model, Saving, can_be_filled, duty_names, names, off_on, weekday_of }

// What can happen to a department besides leave. An upheaval is one of `upset`'s changes.
pub table Life | has_sickness: Bool | has_upheavals: Bool | has_part_timers: Bool {
  calm         | false              | false               | false
  sickly       | true               | false               | false
  turbulent    | true               | true                | false
  part_time    | true               | true                | true
}

pub type Department {
  pub readonly office: Office,
  pub readonly life: Life,
  pub readonly workers: List<Worker>,  // in the order of `names`
  pub readonly model: Model,
  pub rng: random.Rng,
}

pub fn Department.new(seed: Int, life: Life) -> Department {
  office = Office()
  Department { workers: office.workers(), office, life, model: Model(), rng: random.new(u64(seed)) }
}

pub fn Department.worker(self, name: Str) -> Worker { @workers[names.find(name) else never] }

// Those who haven't left, with their names.
pub fn Department.staff(self) -> List<(Text, Worker)> {
  List
    .filled_by(@workers.size, who => (copy names[who], copy @workers[who]))
    .filter(((name, _)) => not @model.leavers.has(name))
}

// The names of those who have a question.
pub fn Department.asked(self) -> List<Text> {
  @staff()
    .filter(((_, worker)) => worker.favors().any(it => it.contains("asked")))
    .map(((name, _)) => copy name)
}

pub fn Department.days(self) -> List<CalendarDay> {
  copy @office.manager.send(Server.calendar.four_weeks(none))[0].days
}

pub fn Department.let_days_pass(edit self, count: Int) {
  wait(24h * count)
  @model.today += count
}

// ## What the manager does

// Hires two more people, and draws up new duties.
pub fn Department.reorganize(edit self) {
  @workers.push(hired("Flo"))
  (client, id) = invited("Meg", :manager)
  @workers.push(Worker { client, id })
  for name in @model.trained.keys() { @remove_duty(name) }
  for name in duty_names[@rng.below(2)..] { @draw_up_duty(name) }
}

// Edits or removes a duty, has someone leave or return, or changes the working days or days off.
pub fn Department.upset(edit self) {
  if @life.has_part_timers and @rng.below(2) == 0 { return @change_days_off() }
  (duty_name, day) =
    (duty_names[@rng.below(duty_names.size)], @model.today + @rng.below(6 - @model.today))
  match @rng.below(10) {
    0..=3 => @draw_up_duty(duty_name)
    4 => if @model.trained.has(duty_name) { @remove_duty(duty_name) }
    5..=6 => @leave_or_return()
    7..=8 => if @model.closed_days.has(day) { @reopen(day) } else { @close(day) }
    else => {
      var weekdays: List<Weekday> = [1, 2, 3, 4, 5]
      if @model.weekdays.size == 5 { weekdays.retain(weekday => weekday != day) }
      @set_weekdays(weekdays)
    }
  }
}

// Any leave is approved while there are no duties, so they're drawn up afterward.
pub fn Department.plan_leave_around_closed_days(edit self) {
  @reorganize()
  for name in @model.trained.keys() { @remove_duty(name) }
  for worker in copy @workers {
    first = 1 + @rng.below(4)
    if @rng.below(3) > 0 { @office.approve(worker.ask(first, first + @rng.below(2))) }
    if @rng.below(4) == 0 { _ = @office.record_absence(worker, first, 5) }
  }

  @set_weekdays([1, 5])
  for _ in 0..2 { @close(1 + @rng.below(5)) }
  for name in duty_names { @draw_up_duty(name) }
  for _ in 0..@rng.below(3) { @leave_or_return() }
  if @rng.below(3) == 0 { @let_days_pass(2) }
}

pub fn Department.open_every_day(edit self) {
  @set_weekdays([1, 2, 3, 4, 5])
  for day in @model.closed_days.keys() { @reopen(day) }
}

fn Department.close(edit self, day: Int) {
  @office.manager.send(Server.workdays.close(march(day), "Fair"))
  @model.closed_days.add(day)
}

fn Department.reopen(edit self, day: Int) {
  opened = @model.weekdays.filter(weekday => weekday == day)
  if @opens(opened, Server.workdays.reopen(march(day))) { _ = @model.closed_days.swap_remove(day) }
}

fn Department.set_weekdays(edit self, weekdays: List<Weekday>) {
  opened = weekdays.filter(day => not @model.weekdays.has(day) and not @model.closed_days.has(day))
  change = Edit.of(Workweek { weekdays: @model.weekdays }, Workweek { weekdays })
  if @opens(opened, Server.workdays.set_workweek(change)) { @model.weekdays = weekdays }
}

// Makes a call that would open these days, and checks that it's refused just when it should be.
fn Department.opens<T: Owned>(self, days: [Weekday], opening: calls.ExportCall<T>) -> Bool {
  trained = @model.trained.values()
  requests = @office.manager.send(Server.desk.all_requests())
  for day in days.filter(it => it >= @model.today) {
    (out, on_leave) =
      (@model.leavers.keys() + off_on(@model.days_off, day), on_leave_on(requests, day))
    if can_be_filled(trained, out) and not can_be_filled(trained, out + on_leave) {
      expect @office.manager.send(opening) fails e
        and e.message.contains("Mar {day} would be uncoverable")
        and names.all(it => e.message.contains(it) == (on_leave.has(it) and not out.has(it)))
      return false
    }
  }

  _ = @office.manager.send(opening)
  true
}

fn on_leave_on(requests: [Summary], day: Int) -> List<Text> {
  requests
    .filter(it => it.stage is :approved and it.first <= march(day) <= it.last)
    .map(it => copy it.person)
}

// Gives someone new days off, and checks that it's refused just when it should be. All that a story
// arranges has begun by March 14, so the rest of the month stands for all later days.
pub fn Department.change_days_off(edit self) {
  who = @rng.below(names.size)
  first = @model.today + if @rng.below(3) == 0 { @rng.below(12) } else { 0 }
  weekdays = @model.weekdays[..].filter(_ => @rng.below(3) == 0)
  savings = @model.days_off + [Saving { name: names[who], first, weekdays }]
  setting = @office.setting(@workers[who].id, weekdays, march(first))
  if weekdays == @model.weekdays {
    expect @office.manager.send(setting) fails e and e.message.contains("at least one")
    return
  }

  requests = @office.manager.send(Server.desk.all_requests())
  for day in @model.today..=31 {
    if @model.closed_days.has(day) or not @model.weekdays.any(it => it == weekday_of(day)) {
      continue
    }

    away = @model.leavers.keys() + on_leave_on(requests, day)
    out = away + off_on(savings, day)
    could_be_filled = can_be_filled(@model.trained.values(), away + off_on(@model.days_off, day))
    if could_be_filled and not can_be_filled(@model.trained.values(), out) {
      expect @office.manager.send(setting) fails e
        and e.message.contains("Mar {day} would be uncoverable")
        and names.all(it => e.message.contains(it) == (out.has(it) and not @model.leavers.has(it)))
      return
    }
  }

  @office.manager.send(setting)
  @model.days_off = savings
}

// Adds the duty, or gives it a new holder and new stand-ins.
fn Department.draw_up_duty(edit self, name: Str) {
  var staff = @staff()
  @rng.shuffle(edit staff)
  (holder_name, holder) =
    staff.first_where(((person, _)) => not @model.has_other_duty(person, than: name)) else return

  others = staff.filter(((person, _)) => person != holder_name and @rng.below(2) == 0)
  partner = others.first_where(
    ((person, _)) => @life.has_part_timers and not @model.has_other_duty(person, than: name)
  )
  details = Details {
    name,
    holder_id: holder.id,
    trained_ids: others.map(it => copy it.1.id),
    partner_id: partner?.1.id,
  }

  if @model.trained.has(name) {
    @office.edit_duty(name, duty => { duty = details })
  } else {
    _ = @office.manager.send(Server.duties.add(details))
  }

  @model.trained[name] = [holder_name]
  @model.trained[name].extend(others.map(it => copy it.0))
  if partner is some((person, _)) {
    @model.partners[name] = person
  } else {
    _ = @model.partners.swap_remove(name)
  }
}

fn Department.remove_duty(edit self, name: Str) {
  @office.manager.send(Server.duties.remove(Seen.of(@office.duty(name))))
  _ = @model.trained.swap_remove(name)
}

fn Department.leave_or_return(edit self) {
  who = @rng.below(names.size)
  is_leaving = not @model.leavers.has(names[who])
  @office.manager.send(Server.people.set_disabled(@workers[who].id, is_leaving))
  if is_leaving {
    @model.leavers.add(names[who])
  } else {
    _ = @model.leavers.swap_remove(names[who])
    @workers[who].client = signed_in(names[who])
  }
}
