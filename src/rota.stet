// Who is on duty on a day, for rules.stet to check. This reads only the saved rows, so that a
// mistake in the planning can't get past it.
part of state

// Each duty has its booked stand-in, or else its holder, who is trained, at work and on no other.
fn State.is_staffed(self, date: Date) -> Bool {
  booked = @bookings(date)
  var taken = @away_on(date)
  for (duty_id, duty) in @duties.all().to_list() {
    person_id = booked.first_where(shift => shift.1 == duty_id)?.2 else @falls_back_to(date, duty)
    is_trained = person_id == duty.holder_id or duty.trained_ids.has(person_id)
    if not is_trained or not @is_employed(person_id) or taken.has(person_id) { return false }
    taken.add(person_id)
  }

  true
}

// Each booked stand-in is trained and at work, and no two bookings share a person or a duty.
fn State.has_sound_bookings(self, date: Date) -> Bool {
  var taken = @away_on(date), filled = Set<Text>()
  for (_, duty_id, person_id) in @bookings(date) {
    duty = @duties.get(duty_id) else return false
    if not @is_stand_in(date, duty, person_id) or not @is_employed(person_id) { return false }
    if taken.has(person_id) or filled.has(duty_id) { return false }
    taken.add(person_id)
    filled.add(duty_id)
  }

  true
}

// The duty has nobody, though this person could stand in and is on no other.
fn State.is_left_undone(self, shift: Shift) -> Bool {
  (date, duty_id, person_id) = shift
  duty = @duties.get(duty_id) else return false
  (booked, away) = (@bookings(date), @away_on(date))
  is_on_own_duty =
    @own_duty(date, person_id) is some(own_id) and not booked.any(it => it.1 == own_id)

  @is_workday(date)
    and not booked.any(it => it.1 == duty_id)
    and not @is_unbooked_at_work(@falls_back_to(date, duty), booked, away)
    and duty.trained_ids.has(person_id)
    and @is_unbooked_at_work(person_id, booked, away)
    and not is_on_own_duty
}

// The earlier bookings would fill no more duties, and any other that they would fill has lost its
// stand-in to their own duty.
fn State.empties_no_duty(self, earlier: State, date: Date) -> Bool {
  (was, now) = (@on_duty(earlier.bookings(date), date), @on_duty(@bookings(date), date))
  was.size <= now.size and was.all((duty_id, person_id) => {
    now.has(duty_id)
      or (@own_duty(date, person_id) is some(own_id) and now.get(own_id) == person_id)
  })
}

// Who would be on each duty that has anyone, by duty, if the day had these bookings.
fn State.on_duty(self, bookings: [Shift], date: Date) -> Map<Text, Text> {
  away = @away_on(date)
  usable = bookings.filter(((_, duty_id, person_id)) => {
    is_trained = @duties.get(duty_id) is some(duty) and @is_stand_in(date, duty, person_id)
    is_trained and @is_employed(person_id) and not away.has(person_id)
  })

  var people = Map.of(usable, ((_, duty_id, person_id)) => (copy duty_id, copy person_id))
  for (duty_id, duty) in @duties.all().to_list() {
    holder_id = @falls_back_to(date, duty)
    if not people.has(duty_id) and @is_unbooked_at_work(holder_id, usable, away) {
      people[duty_id] = holder_id
    }
  }

  people
}

// The day's usual holder.
fn State.falls_back_to(self, date: Date, duty: Duty) -> Text {
  partner_id = duty.partner_id else return duty.holder_id
  if @is_off(date, duty.holder_id) { partner_id } else { duty.holder_id }
}

fn State.is_stand_in(self, date: Date, duty: Duty, person_id: Text) -> Bool {
  duty.trained_ids.has(person_id) and person_id != @falls_back_to(date, duty)
}

fn State.own_duty(self, date: Date, person_id: Str) -> Text? {
  (duty_id, duty) = try @duties.find(it => it.holder, person_id)
  if @falls_back_to(date, duty) == person_id { duty_id } else { none }
}

fn State.is_unbooked_at_work(self, person_id: Str, booked: [Shift], away: Set<Text>) -> Bool {
  @is_employed(person_id) and not away.has(person_id) and not booked.any(it => it.2 == person_id)
}

fn State.bookings(self, date: Date) -> List<Shift> {
  @stand_ins.all().under(date).keys().filter(shift => @stand_ins.get(shift) == :booked)
}

// Those who are on leave, absent or off.
fn State.away_on(self, date: Date) -> Set<Text> {
  away = @requests.all_with_key(it => it.open_on, date).values().filter(it => it.is_away())
  off = @days_off.all().keys().filter(person_id => @is_off(date, person_id))
  Set.of(away.map(request => copy request.person_id) + off)
}
