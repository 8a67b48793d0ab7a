// The whole rota, with a row for each working day and a column for each duty.
import fields
import time { Date }
import extra/data_table { Column }
import ../../src/calendar { CalendarDay }
import ./cover_parts { Assignee, VerdictMark }
import ./dates

data DayRow { date: Date }

DayRow is fields.Fields

fn columns_for(days: [CalendarDay]) -> List<Column> {
  var columns: List<Column> = [
    data_table.column("date", "Day"),
    data_table.column("verdict", "Cover", has_data: false),
  ]
  for assignment in days.first_where(day => day.cover is not none)?.cover?.assignments else [] {
    columns.push(data_table.column(assignment.duty_id, assignment.duty, has_data: false))
  }

  columns
}

pub view CoverTable(days: List<CalendarDay>) {
  live rows = days.filter(day => day.cover is not none).map(day => DayRow { date: day.date })
  live columns = columns_for(days)
  live table = data_table.table(@rows, row => "{row.date}", @columns)

  <data_table.Table
    table={@table}
    label="Cover by duty"
    class="pin-first"
    empty="There are no working days still to come here."
  >
    view cell(row, field) {
      planned = days.first_where(day => day.date == row.date)?.cover else return
      match field {
        "date" => <strong>{dates.day(row.date)}</strong>
        "verdict" => <VerdictMark verdict={planned.verdict}/>
        else => for assignment in planned.assignments if assignment.duty_id == field {
          <Assignee assignment={assignment}/>
          if assignment.for_now is some(name) {
            <div class="muted">"{name} for now"</div>
          } else if assignment.is_on_hold {
            <div class="muted">"Nobody for now"</div>
          }
        }
      }
    }
  </data_table.Table>
  if @rows.size > 25 { <data_table.Footer table={@table}/> }
}
