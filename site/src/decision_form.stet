// Where a manager signs.
import calls
import icons { Icon }
import widgets/dialog
import widgets/toasts
import ../../src/decisions { Decision }
import ../../src/request_views { Detail }

pub view DecisionForm(detail: Detail) {
  live decision = calls.deciding_on(detail.proposal)
  live name = detail.summary.person
  var reply = ""

  fn decide(given: Decision) {
    note = decisions.Note.of(@reply) else fail calls.invalid("Keep the reply to 500 characters.")
    await Server.decisions.decide(@decision.seen, given, note)
    toasts.show("Your decision has been saved.", kind: :success)
  }

  <div class="card stack">
    <label>
      "Reply to {@name}"
      <textarea placeholder="This is optional." value={edit @reply} data-never-store=""></textarea>
    </label>
    <div class="row">
      <button
        class="end"
        on.click={
          if await dialog.confirm(
            "Turn down {@name}'s request?",
            accept: "Yes, turn it down",
            is_destructive: true,
          ) {
            await decide(:turn_down)
          }
        }
      >
        "Turn down"
      </button>
      <button
        class="primary"
        disabled={detail.summary.stage is not :ready}
        on.click={await decide(:approve)}
      >
        <Icon name={icons.signature}/>"Approve"
      </button>
    </div>
  </div>
}
