// The department itself checks each of these changes as it's made, and whether it's refused.
import server/scenarios
import ../main { play }
import ./checks { checked_week }
import ./department { Department }

test "days are opened unless approved leave alone makes one of them uncoverable" with scenarios {
  set_time_limit(5m)
  seed = each(0..24)
  play(() => {
    var department = Department(seed, :turbulent)
    department.plan_leave_around_closed_days()
    department.open_every_day()
    _ = checked_week(department)
  })
}
