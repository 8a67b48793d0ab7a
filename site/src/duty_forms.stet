// The dialogs in which a manager adds, edits and removes a duty.
import calls
import editing { Draft }
import text_search
import widgets/combobox { MultiSelect, Option }
import widgets/dialog
import ../../src/duties { Colleague, Details, ListedDuty }
import ./layout { Field }

pub view NewDutyDialog(people: List<Colleague>, on.close) {
  var draft = Draft<Details>.blank()

  <dialog.Dialog aria-label="New duty" on.close={on.close()}>
    <h2>"Add a duty"</h2>
    <form
      edits={edit @draft}
      key={1}
      on.submit={
        _ = await Server.duties.add(form)
        on.close()
      }
    >
      <DutyFields duty={edit @draft} people={people}/>
      <footer>
        <button type="button" on.click={on.close()}>"Cancel"</button>
        <button class="primary">"Save"</button>
      </footer>
    </form>
  </dialog.Dialog>
}

pub view DutyEditor(duty: ListedDuty, people: List<Colleague>, on.close) {
  var draft = Draft.of(duty.details)
  live decision = calls.deciding_on(duty)

  action remove() {
    skip if running

    if await dialog.confirm(
      "Remove {duty.details.name}?",
      detail: "Anyone who has agreed to cover it will be let off.",
      accept: "Remove",
      is_destructive: true,
    ) {
      await Server.duties.remove(@decision.seen)
    }
  }

  <dialog.Dialog aria-label="Edit a duty" on.close={on.close()}>
    <h2>{duty.details.name}</h2>
    <form
      edits={edit @draft}
      key={duty.id}
      on.submit={
        await Server.duties.update(duty.id, form)
        on.close()
      }
    >
      <DutyFields duty={edit @draft} people={people}/>
      <footer>
        <button type="button" class="ghost danger" on.click={remove()}>"Remove this duty"</button>
        <button type="button" class="end" on.click={on.close()}>"Cancel"</button>
        <button class="primary">"Save"</button>
      </footer>
    </form>
  </dialog.Dialog>
}

fn option_for(person: Colleague) -> Option {
  Option {
    value: person.id,
    label: if person.has_left { "{person.name} (has left)" } else { person.name },
  }
}

view DutyFields(edit duty: Draft<Details>, people: List<Colleague>) {
  var search = ""
  live holder_id = @duty.holder_id.text()
  live chosen = (@duty.trained_ids.value() else []).filter_map(id => {
    people.first_where(person => person.id == id).map(person => option_for(person))
  })

  live offered = people
    .filter(
      person => not person.has_left
        and person.id != @holder_id
        and text_search.contains(person.name, @search)
    )
    .map(option_for)

  live possible_partners = people.filter(person => {
    person.id == @duty.partner_id.text()
      or (not person.has_left and @chosen.any(option => option.value == person.id))
  })

  <Field label="Name of the duty" value={edit @duty.name} required autocomplete="off"/>
  <label>
    "Usually done by"
    <select value={edit @duty.holder_id} required>
      <option value="">"Choose someone"</option>
      for person in people if not person.has_left or person.id == @holder_id {
        <option value={person.id}>{option_for(person).label}</option>
      }
    </select>
  </label>
  <div class="field-group">
    <label for="trained">"Who else can do it"</label>
    <MultiSelect
      id="trained"
      chosen={@chosen}
      options={@offered}
      on.search={@search = value}
      on.change={@duty.trained_ids.set(value.map(option => option.value))}
    />
    <small class="muted">"When there's a choice, they're asked in this order."</small>
  </div>
  <div class="field-group">
    <label for="partner">"Job share partner"</label>
    <select id="partner" value={edit @duty.partner_id}>
      <option value="">"Nobody"</option>
      for person in @possible_partners {
        <option value={person.id}>{option_for(person).label}</option>
      }
    </select>
    <small class="muted">"One of those who can do it. It's theirs on the holder's days off."</small>
  </div>
}
