// The first screen has whatever is waiting for this person, and what's coming up for them.
import icons { Icon }
import locale
import ../../src/account
import ../../src/calendar { CalendarDay }
import ../../src/days_off
import ../../src/offers
import ../../src/request_views
import ../../src/stand_ins
import ./cover_parts { Lineup }
import ./days_off_parts { TimetableLines }
import ./favors { AnsweredFavor, Question }
import ./layout { Shell }
import ./managers_desk { ManagersDesk }
import ./offer_parts { MadeOffer, ReceivedOffer }
import ./request_parts { RequestList }

view HomeScreen() at "/" in Shell {
  live me = await Server.account.me()
  live today = await Server.calendar.current_day()
  live my_requests = await Server.request_views.mine()
  live my_favors = await Server.stand_ins.mine()
  live my_offers = await Server.offers.mine()
  live my_week = await Server.days_off.mine()
  live questions = @my_favors.filter(it => it.reply is :asked)
  live answered = @my_favors.filter(it => it.reply is not :asked)
  live coming = @my_requests
    .filter(it => it.last >= @me.today and it.stage is not :withdrawn)
    .sorted_by(it => it.first)

  <header>
    <hgroup><h1>"Hello, {@me.name}"</h1><p>{locale.date(@me.today, :full)}</p></hgroup>
    <a class="button primary" href="/ask"><Icon name={icons.tree_palm}/>"Ask for leave"</a>
  </header>
  <div class="stack home">
    if not @questions.is_empty() or not @my_offers.received.is_empty() {
      <div id="questions">
        for favor in @questions { <Question favor={favor} today={@me.today}/> }
        for offer in @my_offers.received { <ReceivedOffer offer={offer} today={@me.today}/> }
      </div>
    }
    if @me.is_manager { <ManagersDesk/> }
    <div class="columns">
      <div class="stack">
        <section class="card stack" id="my-leave">
          <h2>"Your leave"</h2>
          if @coming.is_empty() { <p class="muted">"You have no time off coming up."</p> }
          <RequestList requests={@coming} shows_names={false}/>
        </section>
        if not @my_week.present.is_empty() or not @my_week.changes.is_empty() {
          <section class="card stack" id="my-days-off">
            <h2>"Your days off"</h2>
            <TimetableLines timetable={@my_week} today={@me.today}/>
          </section>
        }
        <section class="card stack" id="my-cover">
          <h2>"Your cover for others"</h2>
          if @answered.is_empty() { <p class="muted">"You haven't agreed to cover anything."</p> }
          <ul class="list">
            for favor in @answered {
              <AnsweredFavor favor={favor} offers_made={@my_offers.made} today={@me.today}/>
            }
            for offer in @my_offers.made { <MadeOffer offer={offer} today={@me.today}/> }
          </ul>
        </section>
      </div>
      <section class="card stack" id="today"><h2>"On duty today"</h2><Today day={@today}/></section>
    </div>
  </div>
}

view Today(day: CalendarDay) {
  if day.cover is some(planned) {
    if planned.assignments.is_empty() { <p class="muted">"No duties have been listed yet."</p> }
    <Lineup planned={planned}/>
    if not day.off.is_empty() { <p class="muted">"Off: {locale.list(day.off)}"</p> }
    if not day.away.is_empty() { <p class="muted">"Away: {locale.list(day.away)}"</p> }
  } else {
    <p class="muted">"The department is closed today."</p>
  }
}
