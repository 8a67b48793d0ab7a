// The department's duties.
import ../../src/duties
import ./layout { Shell }

view DutiesScreen() at "/duties" in Shell {
  live listed = await Server.duties.list()

  <title>"Duties"</title>
  <h1>"Duties"</h1>
  if @listed.is_empty() { <p class="empty">"No duties have been listed yet."</p> }
  <ul class="list">
    for duty in @listed { <li>"{duty.name}: {duty.holder}"</li> }
  </ul>
}
