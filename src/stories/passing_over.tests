import server/scenarios
import ../chasing
import ../main { play }
import ./chance { pick }
import ./department { Department }
import ./model { Model, can_be_filled, names }

test "however long it has gone round, silent colleagues can't hold up what the others could cover"
    with scenarios {
  set_time_limit(5m)
  seed = each(0..16)
  play(() => {
    var department = Department(seed, :calm)
    department.reorganize()
    name = copy department.model.trained["Post"][0]
    id = department.worker(name).ask(3, 3)
    pass_over_everyone(edit department, name, id)
    silent = names.filter(_ => department.rng.below(2) == 0)
    if not can_cover(department.model, name, without_asking: silent) { return }
    hear_from_the_rest(department, id, silent)
    expect department.office.stage(id) is :ready
  })
}

// Nobody answers about this person's request, and so the question goes round.
fn pass_over_everyone(edit department: Department, name: Text, id: Str) {
  for _ in 0..12 {
    replaceable = department.office.detail(id).replaceable
    expected =
      department.asked().filter(it => can_cover(department.model, name, without_asking: [it]))
    expect replaceable.map(it => copy it.person).sorted() == expected.sorted()
    awaited = pick(replaceable, edit department.rng) else break
    department.office.manager.send(Server.chasing.pass_over(id, awaited.person_id))
    expect not department.asked().has(awaited.person)
  }
}

// The silent are passed over, and anyone else who is asked says yes.
fn hear_from_the_rest(department: Department, id: Str, silent: [Text]) {
  for _ in silent {
    name = names.first_where(it => silent.has(it) and department.asked().has(it)) else break
    department.office.manager.send(Server.chasing.pass_over(id, department.worker(name).id))
  }

  for (name, worker) in department.staff() {
    if department.asked().has(name) and not silent.has(name) { worker.say(:accept) }
  }
}

fn can_cover(model: Model, name: Text, without_asking: [Text]) -> Bool {
  trained = model.trained.values()
    .map(people => people.filter(it => it == people[0] or not without_asking.has(it)))
  can_be_filled(trained, [name])
}
