// How a request looks wherever it's mentioned.
import ../../src/request_views { Stage, Summary }
import ./dates

// A stage's label and its tone.
pub table stage_look(stage: Stage) -> (Literal, Literal) {
  :ready         => ("Ready to sign", "primary")
  :finding_cover => ("Asking stand-ins", "warning")
  :declined      => ("Stand-ins declined", "danger")
  :uncoverable   => ("Can't be covered", "danger")
  :approved      => ("Approved", "success")
  :unplanned     => ("Unplanned absence", "hue-4")
  :turned_down   => ("Turned down", "")
  :withdrawn     => ("Withdrawn", "")
  :lapsed        => ("Lapsed", "")
}

pub view StageBadge(stage: Stage) {
  (label, tone) = stage_look(stage)

  <span class="badge {tone}">{label}</span>
}

pub view RequestList(requests: List<Summary>, shows_names: Bool, ...ul) {
  <ul class="list" ...>
    for request in requests {
      period = dates.period(request.first, request.last)
      <li>
        <div>
          <a href="/requests/{request.id}">
            if shows_names { {request.person} } else { {period} }
          </a>
          <small>
            if shows_names { "{period} · " } {dates.workdays(request.workdays)}
          </small>
        </div>
        <StageBadge stage={request.stage}/>
      </li>
    }
  </ul>
}
