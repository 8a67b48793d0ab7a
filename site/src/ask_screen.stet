// Where someone asks for leave.
import router
import time { Date }
import ../../src/requests
import ./layout { Field, Shell }

view AskScreen(edit first: Date? = none, edit last: Date? = none) at "/ask" in Shell {
  // Most leave is short, so the last day keeps up with the first.
  fn keep_last_in_order() {
    start = @first else return
    if @last is not some(end) or end < start { @last = start }
  }

  <title>"Ask for leave"</title>
  <header>
    <hgroup>
      <h1>"Ask for leave"</h1><p>"Your stand-ins are asked first, and then a manager decides."</p>
    </hgroup>
  </header>
  <form
    class="card ask-form"
    on.submit={
      id = await Server.requests.ask(form)
      router.push("/requests/{id}")
    }
  >
    <div class="pair">
      <Field
        label="First day"
        name="first"
        type="date"
        required
        value={edit @first}
        on.change={keep_last_in_order()}
      />
      <Field label="Last day" name="last" type="date" required value={edit @last}/>
    </div>
    <label>
      "Note for your manager"
      <textarea
        name="reason"
        placeholder="This is optional, and your colleagues won't see it."
      ></textarea>
    </label>
    <footer><button class="primary">"Send request"</button></footer>
  </form>
}
