// The calendar of cover. Each day shows only what's out of the ordinary, and opens to show it all.
import icons { Icon }
import locale
import time { Date }
import widgets/dialog
import widgets/tabs
import ../../src/calendar { CalendarDay, Week }
import ./cover_parts { FillingMark, Lineup, VerdictMark }
import ./cover_table { CoverTable }
import ./dates

table Form | label: Str {
  by_week  | "By week"
  by_duty  | "By duty"
}

// `children` is drawn beside the tabs.
pub view CoverCalendar(weeks: List<Week>, today: Date, children: view()) {
  var shown = Form.by_week
  var open_date: Date? = none
  live days = weeks.flat_map(week => copy week.days)
  live requested = @days.filter(day => day.is_requested)

  <div class="stack">
    <div class="row">
      children()
      <tabs.Tabs
        id="cover"
        class="end"
        aria-label="Layout"
        items={Form.all}
        selected={@shown}
        on.select={@shown = value}
      >
        view label(tab) { {tab.label} }
      </tabs.Tabs>
    </div>
    <tabs.Panel id="cover" class="panel" class.for-request={not @requested.is_empty()}>
      if @shown is :by_duty {
        <CoverTable days={if @requested.is_empty() { @days } else { @requested }}/>
      } else {
        for week in weeks {
          <ol class="week">
            for day in week.days {
              <DayCell day={day} today={today} on.open={@open_date = day.date}/>
            }
          </ol>
        }
      }
    </tabs.Panel>
    <p class="row muted legend">
      <span class="person"><FillingMark filling={:stand_in(:accepted)}/>"Has agreed"</span>
      <span class="person"><FillingMark filling={:stand_in(:asked)}/>"Yet to agree"</span>
      <span class="person"><FillingMark filling={:nobody}/>"Declined or unfilled"</span>
    </p>
  </div>
  if @days.first_where(day => day.date == @open_date) is some(day) {
    <DaySheet day={day} on.close={@open_date = none}/>
  }
}

view DayCell(day: CalendarDay, today: Date, on.open) {
  <li
    class="day {day.cover?.verdict.name else "idle"}"
    class.requested={day.is_requested}
    data-date="{day.date}"
    aria-current={if day.date == today { "date" }}
  >
    <div class="head">
      <button
        type="button"
        class="plain"
        aria-label={locale.date(day.date, :full)}
        on.click={on.open()}
      >
        {dates.day(day.date)}
      </button>
      if day.cover is some(planned) { <VerdictMark verdict={planned.verdict}/> }
    </div>
    if day.closed_for is some(occasion) {
      <p class="line muted">"Closed for {occasion}"</p>
    } else {
      for i, name in day.off key i {
        <p class="line muted"><Icon name={icons.calendar_off}/><span>"{name} off"</span></p>
      }
      for i, name in day.away key i {
        <p class="line away"><Icon name={icons.user_minus}/><span>"{name} away"</span></p>
      }
      for assignment in day.cover?.assignments else [] {
        if assignment.filling is :holder and not assignment.is_partners_day { continue }
        verb = if assignment.filling is :stand_in(:declined) {
          "declined"
        } else if assignment.is_on_hold {
          "would move to"
        } else {
          "on"
        }
        <p class="line">
          if assignment.filling is :holder { <Icon name={icons.users}/> }
          <FillingMark filling={assignment.filling}/>
          <span>
            {assignment.person else "Nobody"}<span class="muted">" {verb} {assignment.duty}"</span>
          </span>
        </p>
      }
      for assignment in day.cover?.assignments else [] {
        name = assignment.for_now else continue
        <p class="line">
          <Icon name={icons.pin}/>
          <span>{name}<span class="muted">" on {assignment.duty} for now"</span></span>
        </p>
      }
      for i, name in day.hoping_for_leave key i {
        <p class="line hoping"><Icon name={icons.hand}/><span>"{name} wants leave"</span></p>
      }
    }
  </li>
}

view DaySheet(day: CalendarDay, on.close) {
  <dialog.Sheet side={:right} aria-label="One day's cover" on.close={on.close()}>
    <div class="stack">
      <div class="row">
        <h2>{locale.date(day.date, :full)}</h2>
        <button class="ghost icon end" aria-label="Close" on.click={on.close()}>
          <Icon name={icons.x}/>
        </button>
      </div>
      if day.closed_for is some(occasion) { <p>"The department is closed for {occasion}."</p> }
      if not day.off.is_empty() { <p>"Off: {locale.list(day.off)}"</p> }
      if not day.away.is_empty() { <p>"Away: {locale.list(day.away)}"</p> }
      if not day.hoping_for_leave.is_empty() {
        <p>"Hoping for the day off: {locale.list(day.hoping_for_leave)}"</p>
      }
      if day.cover is some(planned) {
        <Lineup planned={planned}/>
      } else if day.closed_for is none {
        <p class="muted">"Cover isn't shown for days that have passed."</p>
      }
    </div>
  </dialog.Sheet>
}
