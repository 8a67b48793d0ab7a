import server/scenarios
import ../main { play }
import ./checks { checked_week }
import ./department { Department }
import ./story { tell }

test "the rules hold with part-time weeks and job shares, as those change too" with scenarios {
  set_time_limit(10m)
  seed = each(24..40)
  play(() => {
    var department = Department(seed, :part_time)
    department.reorganize()
    for _ in 0..6 { department.change_days_off() }
    tell(department)
  })
}

// The department itself checks each of these changes as it's made, and whether it's refused.
test "days off are refused just if they'd make a day uncoverable, and count when a day is opened"
    with scenarios {
  set_time_limit(5m)
  seed = each(0..24)
  play(() => {
    var department = Department(seed, :part_time)
    department.plan_leave_around_closed_days()
    for _ in 0..6 { department.change_days_off() }
    department.open_every_day()
    for _ in 0..10 { department.change_days_off() }
    _ = checked_week(department)
  })
}
