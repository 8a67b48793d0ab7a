// Someone's regular days off, and the dialog in which a manager sets them.
import calls
import locale
import time { Date }
import widgets/dialog
import widgets/toasts
import ../../src/days_off { Timetable }
import ../../src/state { Weekday }
import ./dates
import ./layout { Field }

fn describe(weekdays: [Weekday]) -> Text {
  if weekdays.is_empty() { return "Full-time" }
  "{locale.list(weekdays.map(weekday => locale.weekday_name(weekday)))} off"
}

pub view TimetableLines(timetable: Timetable, today: Date) {
  <div class="timetable">
    <div>{describe(timetable.present)}</div>
    for change in timetable.changes {
      <div class="muted">
        "From {dates.day_as_of(change.first, today)}: {describe(change.weekdays)}"
      </div>
    }
  </div>
}

pub view DaysOffDialog(name: Str, timetable: Timetable, today: Date, on.close) {
  live decision = calls.deciding_on(timetable)
  var weekdays = copy timetable.present

  <dialog.Dialog aria-label="Days off" on.close={on.close()}>
    <h2>"{name}'s days off"</h2>
    <form
      on.submit={
        await Server.days_off.set(@decision.seen, @weekdays, form)
        toasts.show("{name}'s days off have been saved.", kind: :success)
        on.close()
      }
    >
      <TimetableLines timetable={timetable} today={today}/>
      <div class="field-group">
        <div class="chips" role="group" aria-label="Days that they don't work">
          for number in 1..=7 {
            weekday = Weekday(number)
            <label class="tick">
              <input
                type="checkbox"
                checked={@weekdays.has(weekday)}
                on.change={
                  if checked {
                    @weekdays.push(weekday)
                  } else {
                    @weekdays.retain(it => it != weekday)
                  }
                }
              />
              {locale.weekday_name(weekday)}
            </label>
          }
        </div>
        <small class="muted">"Tick the days that they don't work, or none for full-time."</small>
      </div>
      <div class="field-group">
        <Field label="First day" name="first" type="date" required value="{today}"/>
        <small class="muted">"This replaces whatever was set from that day on."</small>
      </div>
      <footer>
        <button type="button" on.click={on.close()}>"Cancel"</button>
        <button class="primary">"Save"</button>
      </footer>
    </form>
  </dialog.Dialog>
}
