// The department's cover as it stands, four weeks at a time.
import icons { Icon }
import time { Date }
import ../../src/account
import ../../src/calendar
import ./cover_calendar { CoverCalendar }
import ./dates
import ./layout { Shell }

view CalendarScreen(from: Date? = none) at "/calendar" in Shell {
  live me = await Server.account.me()
  live weeks = await Server.calendar.four_weeks(from)
  live monday = (from else @me.today).monday()
  live earlier = @monday.plus_days(-28) else @monday
  live later = @monday.plus_days(28) else @monday

  <title>"Calendar"</title>
  <header>
    <hgroup>
      <h1>"Calendar"</h1>
      <p>"Who is off or away, and who stands in. Choose a day to see all of its duties."</p>
    </hgroup>
  </header>
  <CoverCalendar weeks={@weeks} today={@me.today}>
    <a class="button icon" href="/calendar?from={@earlier}" aria-label="Earlier">
      <Icon name={icons.chevron_left}/>
    </a>
    <a class="button" href="/calendar">"Today"</a>
    <a class="button icon" href="/calendar?from={@later}" aria-label="Later">
      <Icon name={icons.chevron_right}/>
    </a>
    <h2 class="wide-only">
      {dates.months(@monday, @weeks.last()?.days.last()?.date else @monday)}
    </h2>
  </CoverCalendar>
}
