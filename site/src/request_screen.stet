// One request, as the person who asked and the managers see it.
import calls
import time { Date }
import widgets/dialog
import ../../src/account
import ../../src/chasing
import ../../src/request_views { Detail }
import ../../src/requests
import ./cover_calendar { CoverCalendar }
import ./dates
import ./decision_form { DecisionForm }
import ./layout { Shell }
import ./outlook { Outlook }
import ./request_parts { StageBadge }

view RequestScreen(id: Text) at "/requests/{id}" in Shell {
  live detail = await Server.request_views.one(id)
  live me = await Server.account.me()
  live summary = @detail.summary
  live heading = if @detail.is_own { Text("Your leave") } else { "{@summary.person}'s leave" }

  <title>{@heading}</title>
  <header>
    <hgroup>
      <div class="row"><h1>{@heading}</h1><StageBadge stage={@summary.stage}/></div>
      <p>"{dates.period(@summary.first, @summary.last)} · {dates.workdays(@summary.workdays)}"</p>
    </hgroup>
    if @detail.may_withdraw { <WithdrawButton detail={@detail}/> }
  </header>
  <div class="columns findings">
    <Findings detail={@detail} today={@me.today}/>
    if @detail.may_decide { <DecisionForm detail={@detail}/> }
  </div>
  if not @detail.weeks.is_empty() {
    <CoverCalendar weeks={@detail.weeks} today={@me.today}>
      <h2>
        if @detail.standing.status is :pending { "Cover if this is approved" } else { "Cover" }
      </h2>
    </CoverCalendar>
  }
}

view Findings(detail: Detail, today: Date) {
  <div class="stack">
    <Remark author={detail.summary.person} text={detail.reason}/>
    <Remark author={detail.decided_by else ""} text={detail.reply}/>
    if not detail.weeks.is_empty() and detail.summary.last >= today {
      <Outlook weeks={detail.weeks}/>
    }
    if not detail.replaceable.is_empty() {
      <div class="row">
        <span class="muted">"No answer?"</span>
        for awaited in detail.replaceable {
          <button
            class="small"
            on.click={await Server.chasing.pass_over(detail.summary.id, awaited.person_id)}
          >
            "Ask someone other than {awaited.person}"
          </button>
        }
      </div>
    }
    for clash in detail.clashes {
      <p class="alert warning clash">
        "{clash.person} has asked for {dates.runs(clash.dates, today)} too. Either request can be covered, but not both."
      </p>
    }
    if detail.summary.stage is :lapsed {
      <p class="alert">"This wasn't decided in time, so it no longer counts."</p>
    }
    if detail.decided_by is some(manager) and detail.summary.stage is not :withdrawn {
      <p class="muted">
        "{if detail.summary.stage is :unplanned { "Recorded" } else { "Decided" }} by {manager}."
      </p>
    }
  </div>
}

view Remark(author: Str, text: Str) {
  if not text.is_blank() {
    <figure class="remark"><p>{text}</p><figcaption class="muted">{author}</figcaption></figure>
  }
}

table withdrawal_label(status: request_views.Status, has_begun: Bool) -> Literal {
  _          | true => "Back at work today"
  :pending   | _    => "Withdraw request"
  :unplanned | _    => "Cancel this absence"
  _          | _    => "Cancel this leave"
}

view WithdrawButton(detail: Detail) {
  live decision = calls.deciding_on(detail.standing)
  live label = withdrawal_label(detail.standing.status, has_begun: detail.has_begun)

  <button
    on.click={
      if await dialog.confirm(
        "{@label}?",
        detail: "Stand-ins who are no longer needed will be let off. This can't be undone.",
        accept: "Yes, go ahead",
        decline: "Keep it",
        is_destructive: true,
      ) {
        await Server.requests.withdraw(@decision.seen)
      }
    }
  >
    {@label}
  </button>
}
