// The part of the home screen that only managers have.
import ../../src/calendar { CalendarDay, Cover }
import ../../src/desk
import ./cover_parts { VerdictMark, obstacle }
import ./dates
import ./request_parts { RequestList }

const days_shown = 5

pub view ManagersDesk() {
  live loaded = Server.desk.waiting()

  if @loaded.failure is some(error) { <p class="alert danger">{error.message}</p> }

  waiting = @loaded else return

  if not waiting.has_duties { <FirstSteps/> }
  <div class="columns">
    <section class="card stack" id="to-decide">
      <h2>"For you to decide"</h2>
      if waiting.to_decide.is_empty() { <p class="muted">"Nobody is waiting for you."</p> }
      <RequestList requests={waiting.to_decide} shows_names={true}/>
    </section>
    if not waiting.open_days.is_empty() { <OpenDays days={waiting.open_days}/> }
  </div>
}

view FirstSteps() {
  <div class="card stack">
    <h2>"Set up your department"</h2>
    <ol>
      <li><a href="/people">"Invite your people."</a></li>
      <li>
        <a href="/duties">"List the duties,"</a>" with who usually does each and who else can."
      </li>
      <li><a href="/workdays">"Check the working week,"</a>" the time zone and the holidays."</li>
    </ol>
  </div>
}

fn open_questions(planned: Cover) -> Text {
  planned.assignments
    .filter(it => it.filling is :stand_in(:asked))
    .map(it => Text("{it.person else ""} has been asked to cover {it.duty}."))
    .join(" ")
}

view OpenDays(days: List<CalendarDay>) {
  <section class="card stack" id="open-days">
    <h2>"Days that aren't covered"</h2>
    <ul class="list">
      for day in days[..min(days.size, days_shown)] {
        planned = day.cover else continue
        <li>
          <div>
            <a href="/calendar?from={day.date}">{dates.day(day.date)}</a>
            <small>{obstacle(planned) else open_questions(planned)}</small>
          </div>
          <VerdictMark verdict={planned.verdict}/>
        </li>
      }
    </ul>
    if days.get(days_shown) is some(next) {
      <a href="/calendar?from={next.date}">
        "And {days.size - days_shown} more, from {dates.day(next.date)}"
      </a>
    }
  </section>
}
