import test_tabs
import server/scenarios { anonymous }
import ./people { invited }
import ./main { play }

with scenarios

test "a new department has no duties, and a visitor can't ask for them" with test_tabs {
  play(() => {
    expect invited("ann").0.open_tab("/duties").is_visible("No duties have been listed yet.")
    expect anonymous().send(Server.duties.list()) fails e and e.kind is :signed_out
  })
}
