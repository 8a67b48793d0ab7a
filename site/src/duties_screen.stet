// The department's duties, with how many people could step in for each.
import fields
import icons { Icon }
import extra/data_table
import ../../src/account
import ../../src/duties { ListedDuty, Roster }
import ./duty_forms { DutyEditor, NewDutyDialog }
import ./layout { PersonName, Shell }

// `stand_ins` leaves out those who no longer work here.
data DutyRow {
  id: Text,
  name: Text,
  holder: Text,
  is_vacant: Bool,
  partner: Text,
  has_partner_left: Bool,
  stand_ins: List<Text>,
  depth: Int,
}

DutyRow is fields.Fields

fn DutyRow.new(roster: Roster, duty: ListedDuty) -> DutyRow {
  holder = roster.people.first_where(person => person.id == duty.details.holder_id)
  partner = roster.people.first_where(person => person.id == duty.details.partner_id)
  stand_ins: List<Text> = duty.details.trained_ids.filter_map(id => {
    roster.people.first_where(person => person.id == id and not person.has_left)?.name
  })

  DutyRow {
    id: duty.id,
    name: duty.details.name,
    holder: holder?.name else "",
    is_vacant: holder?.has_left != false,
    partner: partner?.name else "",
    has_partner_left: partner?.has_left == true,
    depth: stand_ins.size,
    stand_ins,
  }
}

view DutiesScreen() at "/duties" in Shell {
  live roster = await Server.duties.roster()
  live me = await Server.account.me()
  live rows = @roster.duties.map(duty => DutyRow(@roster, duty))
  live columns = [
    data_table.column("name", "Duty"),
    data_table.column("holder", "Usual holder", cell_class: "holder"),
    data_table.column("partner", "Partner", cell_class: "partner"),
    data_table.column("stand_ins", "Also trained", sortable: false, cell_class: "trained"),
    data_table.column("depth", "Backup", cell_class: "depth"),
    data_table.actions_column("Actions"),
  ]
  live table = data_table.table(@rows, row => row.id, @columns)
  var is_adding = false
  var editing_id: Text? = none

  <title>"Duties"</title>
  <header>
    <hgroup><h1>"Duties"</h1><p>"Each of these needs one person on every working day."</p></hgroup>
    if @me.is_manager {
      <button class="primary" on.click={@is_adding = true}>
        <Icon name={icons.plus}/>"Add a duty"
      </button>
    }
  </header>
  <data_table.DataTable table={@table} label="Duties" empty="No duties have been listed yet.">
    view cell(row, field) {
      if field != "actions" {
        <DutyCell row={row} field={field}/>
      } else if @me.is_manager {
        <button class="ghost icon" aria-label="Edit {row.name}" on.click={@editing_id = row.id}>
          <Icon name={icons.pencil}/>
        </button>
      }
    }
  </data_table.DataTable>
  if @is_adding {
    <NewDutyDialog people={@roster.people} on.close={@is_adding = false}/>
  }
  if @roster.duties.first_where(duty => duty.id == @editing_id) is some(duty) {
    <DutyEditor duty={duty} people={@roster.people} on.close={@editing_id = none}/>
  }
}

view DutyCell(row: DutyRow, field: Str) {
  match field {
    "name" => <strong>{row.name}</strong>
    "holder" => if row.is_vacant {
      <span class="badge danger">"{row.holder} has left"</span>
    } else {
      <PersonName name={row.holder}/>
    }
    "partner" => if row.has_partner_left {
      <span class="badge danger">"{row.partner} has left"</span>
    } else if row.partner.is_empty() {
      <span class="muted">"None"</span>
    } else {
      <PersonName name={row.partner}/>
    }
    "stand_ins" => <span class="chips">
      for i, name in row.stand_ins key i { <span class="badge">{name}</span> }
    </span>
    else => match row.depth {
      0 => <span class="status danger">"No stand-in"</span>
      1 => <span class="status warning">"1 stand-in"</span>
      else => <span class="status success">"{row.depth} stand-ins"</span>
    }
  }
}
