// Where a manager records that someone is away without warning.
import router
import time { Date }
import widgets/dialog
import ../../src/absences
import ../../src/duties
import ./layout { Field }

pub view AbsenceDialog(today: Date, on.close) {
  live roster = Server.duties.roster()

  <dialog.Dialog aria-label="Unplanned absence" on.close={on.close()}>
    <h2>"Record an absence"</h2>
    <form
      on.submit={
        // allow(unchecked-edit): This adds an absence, and only suggests today's date.
        id = await Server.absences.record(form)
        router.push("/requests/{id}")
      }
    >
      <p class="muted">
        "For sickness or an emergency. It counts at once, even if it leaves a gap, and stand-ins are asked afterward."
      </p>
      <label>
        "Who is away"
        <select name="person_id" required>
          <option value="">"Choose someone"</option>
          for person in @roster?.people else [] if not person.has_left {
            <option value={person.id}>{person.name}</option>
          }
        </select>
      </label>
      <div class="pair">
        <Field label="First day" name="first" type="date" required value="{today}"/>
        <Field label="Last day" name="last" type="date" required value="{today}"/>
      </div>
      <Field
        label="Note, which only they and managers see"
        name="note"
        autocomplete="off"
        data-never-store=""
      />
      <footer>
        <button type="button" on.click={on.close()}>"Cancel"</button>
        <button class="primary">"Record"</button>
      </footer>
    </form>
  </dialog.Dialog>
}
