// How a day's cover is put into words and marks.
import icons { Icon }
import locale
import ../../src/calendar { Assignment, Cover, Shortage }
import ../../src/cover { Filling, Verdict }

pub view VerdictMark(verdict: Verdict) {
  match verdict {
    :covered => <span class="status success">"Covered"</span>
    :waiting => <span class="status warning">"Needs a yes"</span>
    :declined => <span class="status danger">"Declined"</span>
    :uncoverable => <span class="status danger">"Uncoverable"</span>
  }
}

pub table describe(filling: Filling) -> Literal {
  :holder              => "Usual holder"
  :stand_in(:asked)    => "Yet to agree"
  :stand_in(:declined) => "Has declined"
  :stand_in(_)         => "Has agreed"
  :nobody              => "Unfilled"
}

// The shape says as much as the color does.
pub view FillingMark(filling: Filling) {
  if filling is :holder { return }
  <span class="mark" role="img" aria-label={describe(filling)} data-tip={describe(filling)}>
    match filling {
      :stand_in(:asked) => <Icon name={icons.clock} class="warning"/>
      :stand_in(:accepted | :booked) => <Icon name={icons.circle_check} class="success"/>
      else => <Icon name={icons.circle_x} class="danger"/>
    }
  </span>
}

pub view Assignee(assignment: Assignment) {
  <span class="person" class.muted={assignment.filling is :holder}>
    <FillingMark filling={assignment.filling}/>
    <span class="name">{assignment.person else "Nobody"}</span>
  </span>
}

// Says what stands in a day's way, if it's more than a question that's still open.
pub fn obstacle(planned: Cover) -> Text? {
  if planned.shortage is some(shortage) { return explain(shortage) }
  gap = try planned.assignments.first_where(it => it.filling is :stand_in(:declined) | :nobody)
  reason: Text = if gap.person is some(name) {
    "{name} has declined {gap.duty}"
  } else {
    "There's nobody left to ask for {gap.duty}"
  }

  "{reason}, and the day can't be filled unless someone changes their mind."
}

fn explain(shortage: Shortage) -> Text {
  Shortage { duties, people } = shortage
  if people.is_empty() {
    return "Nobody who's trained for {locale.list(duties)} is at work."
  }

  verb = if people.size == 1 { "is" } else { "are" }
  "{locale.list(duties)} need {duties.size} people, and only {locale.list(people)} {verb} at work and trained for them."
}

// Everyone's duty on one day.
pub view Lineup(planned: Cover) {
  if obstacle(planned) is some(reason) { <p class="alert danger">{reason}</p> }
  <ul class="list lineup">
    for assignment in planned.assignments {
      <li>
        <div>
          {assignment.duty}
          if assignment.filling is not :holder { <small>"Usually {assignment.holder}"</small> }
          if assignment.for_now is some(name) {
            <small>"{name} does it for now"</small>
          } else if assignment.is_on_hold {
            <small>"Nobody does it for now"</small>
          }
        </div>
        <Assignee assignment={assignment}/>
      </li>
    }
  </ul>
}
