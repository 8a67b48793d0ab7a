// Where a manager says which days the department works.
import editing { Draft }
import locale
import widgets/combobox { Option, SelectField }
import widgets/toasts
import ../../src/workdays { ClosedDay, Workweek }
import ./layout { Field, Shell }

view WorkdaysScreen() at "/workdays" in Shell {
  live days = await Server.workdays.upcoming()

  <title>"Workdays"</title>
  <header>
    <hgroup>
      <h1>"Workdays"</h1><p>"Duties need cover only on the days that you're open."</p>
    </hgroup>
  </header>
  <div class="columns">
    <section><h2>"The working week"</h2><WorkweekForm workweek={@days.workweek}/></section>
    <section><h2>"Closed days"</h2><ClosedDays days={@days.closed_days}/></section>
  </div>
}

fn zone_option(name: Str) -> Option { Option { value: name, label: name } }

view WorkweekForm(workweek: Workweek) {
  var draft = Draft.of(workweek)
  var search = ""
  live zones = Server.workdays.time_zones(@search)

  <form
    edits={edit @draft}
    key={1}
    on.submit={
      await Server.workdays.set_workweek(form)
      toasts.show("The working week has been saved.", kind: :success)
    }
  >
    <div class="chips" role="group" aria-label="Working days">
      for weekday in 1..=7 {
        <label class="tick">
          <input type="checkbox" value={weekday} checked={edit @draft.weekdays}/>
          {locale.weekday_name(weekday)}
        </label>
      }
    </div>
    <div class="field-group">
      <label for="zone">"Time zone"</label>
      <SelectField
        id="zone"
        placeholder="UTC"
        value={edit @draft.time_zone}
        options={@zones.map(names => names.map(name => zone_option(name)))}
        saved={workweek.time_zone.map(name => zone_option(name))}
        on.search={@search = value}
      />
      <small class="muted">"This decides when today becomes tomorrow."</small>
    </div>
    <footer><button class="primary">"Save"</button></footer>
  </form>
}

view ClosedDays(days: List<ClosedDay>) {
  if days.is_empty() {
    <p class="muted">"Add public holidays here, so that nobody is asked to cover them."</p>
  }
  <ul class="list">
    for day in days {
      <li>
        <div>{day.occasion}<small>{locale.date(day.date, :full)}</small></div>
        <button
          class="ghost small"
          aria-label="Reopen {day.date}"
          on.click={await Server.workdays.reopen(day.date)}
        >
          "Reopen"
        </button>
      </li>
    }
  </ul>
  <form
    class="card"
    on.submit={
      await Server.workdays.close(form)
      form.reset()
    }
  >
    <div class="pair">
      <Field label="Occasion" name="occasion" required autocomplete="off"/>
      <Field label="Date" name="date" type="date" required/>
    </div>
    <footer><button>"Close this day"</button></footer>
  </form>
}
