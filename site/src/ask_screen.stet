// Where someone asks for leave.
import router
import time { Date }
import ../../src/account
import ../../src/requests
import ./cover_calendar { CoverCalendar }
import ./layout { Field, Shell }
import ./outlook { Outlook }

view AskScreen(edit first: Date? = none, edit last: Date? = none) at "/ask" in Shell {
  live me = await Server.account.me()

  // Most leave is short, so the last day keeps up with the first.
  fn keep_last_in_order() {
    start = @first else return
    if @last is not some(end) or end < start { @last = start }
  }

  <title>"Ask for leave"</title>
  <header>
    <hgroup>
      <h1>"Ask for leave"</h1><p>"Your stand-ins are asked first, and then a manager decides."</p>
    </hgroup>
  </header>
  <form
    class="card ask-form"
    on.submit={
      id = await Server.requests.ask(form)
      router.push("/requests/{id}")
    }
  >
    <div class="pair">
      <Field
        label="First day"
        name="first"
        type="date"
        required
        value={edit @first}
        on.change={keep_last_in_order()}
      />
      <Field label="Last day" name="last" type="date" required value={edit @last}/>
    </div>
    <label>
      "Note for your manager"
      <input
        name="reason"
        placeholder="Optional, and private"
        autocomplete="off"
        data-never-store=""
      />
    </label>
    <button class="primary">"Send request"</button>
  </form>
  if @first is some(start) and @last is some(end) {
    <Preview first={start} last={end} today={@me.today}/>
  } else {
    <p class="empty">
      "Choose your days, and you'll see here who would stand in. Nobody is asked until you send."
    </p>
  }
}

view Preview(first: Date, last: Date, today: Date) {
  live weeks = Server.requests.preview(first, last)

  if @weeks.failure is some(refusal) {
    <p class="alert warning" role="status">{refusal.message}</p>
  } else if @weeks is some(found) {
    <Outlook weeks={found}/>
    <CoverCalendar weeks={found} today={today}><h2>"If you were away"</h2></CoverCalendar>
  }
}
