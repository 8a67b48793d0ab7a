// Sums up what stands between some leave and its approval.
import locale
import ../../src/calendar { Cover, Week }
import ./cover_parts { obstacle }
import ./dates

fn requested_cover(weeks: [Week]) -> List<(Text, Cover)> {
  weeks
    .flat_map(week => week.days.filter(day => day.is_requested))
    .filter_map(day => some((dates.day(day.date), try day.cover)))
}

// The days that each obstacle is in the way of.
fn obstacles(weeks: [Week]) -> Map<Text, List<Text>> {
  var days = Map<Text, List<Text>>()
  for (day, planned) in requested_cover(weeks) {
    if obstacle(planned) is some(reason) { days.get_or_insert(reason, []).push(day) }
  }

  days
}

fn yet_to_agree(weeks: [Week]) -> List<Text> {
  var names = List<Text>()
  for (_, planned) in requested_cover(weeks) {
    for assignment in planned.assignments {
      if assignment.filling is :stand_in(:asked)
          and assignment.person is some(name)
          and not names.has(name) {
        names.push(name)
      }
    }
  }

  names
}

pub view Outlook(weeks: List<Week>) {
  live blocked = obstacles(weeks)
  live names = yet_to_agree(weeks)

  <div class="stack outlook" role="status">
    for reason, days in @blocked key reason {
      when = if days.size > 3 {
        "{days[0]} and {days.size - 1} more days"
      } else {
        days.join(" · ")
      }
      <p class="alert danger"><span><strong>"{when}: "</strong>{reason}</span></p>
    }
    if not @names.is_empty() {
      <p class="alert warning">"This needs a yes from {locale.list(@names)}."</p>
    } else if @blocked.is_empty() {
      <p class="alert success">
        "Every duty is filled on every day, and nobody else needs to agree."
      </p>
    }
  </div>
}
