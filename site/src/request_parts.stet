// How a request looks wherever it's mentioned.
import ../../src/request_views { Stage, Summary }
import ./dates

pub view StageBadge(stage: Stage) {
  match stage {
    :finding_cover => <span class="badge warning">"Asking stand-ins"</span>
    :ready => <span class="badge primary">"Ready to sign"</span>
    :declined => <span class="badge danger">"Stand-ins declined"</span>
    :uncoverable => <span class="badge danger">"Can't be covered"</span>
    :approved => <span class="badge success">"Approved"</span>
    :turned_down => <span class="badge">"Turned down"</span>
    :withdrawn => <span class="badge">"Withdrawn"</span>
    :lapsed => <span class="badge">"Lapsed"</span>
  }
}

pub view RequestList(requests: List<Summary>, shows_names: Bool, ...ul) {
  <ul class="list" ...>
    for request in requests {
      period = dates.period(request.first, request.last)
      <li>
        <div>
          <a href="/requests/{request.id}">
            if shows_names { {request.person} } else { {period} }
          </a>
          <small>
            if shows_names { "{period} · " } {dates.workdays(request.workdays)}
          </small>
        </div>
        <StageBadge stage={request.stage}/>
      </li>
    }
  </ul>
}
