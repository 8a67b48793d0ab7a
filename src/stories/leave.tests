import server/scenarios
import ../main { play }
import ./department { Department }
import ./story { tell }

test "whatever people do, approved leave stays covered, and no request is left stranded"
    with scenarios {
  set_time_limit(5m)
  seed = each(0..8)
  play(() => tell(Department(seed, if seed < 5 { :calm } else { :sickly })))
}

test "the rules hold in any department, as duties are edited, people leave and days are closed"
    with scenarios {
  set_time_limit(10m)
  seed = each(8..24)
  play(() => {
    var department = Department(seed, :turbulent)
    department.reorganize()
    tell(department)
  })
}
