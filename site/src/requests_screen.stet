// A manager's list of everyone's requests, or an employee's list of their own.
import icons { Icon }
import extra/data_table { FilterOption }
import widgets/relative_time { RelativeTime }
import ../../src/account
import ../../src/desk
import ../../src/request_views { Stage, Summary }
import ./absence_dialog { AbsenceDialog }
import ./dates
import ./layout { PersonName, Shell }
import ./request_parts { StageBadge, stage_look }

view RequestsScreen() at "/requests" in Shell {
  live me = await Server.account.me()
  live mine = await Server.request_views.mine()
  var is_recording = false

  <title>"Requests"</title>
  <header>
    <hgroup>
      <h1>"Requests"</h1>
      <p>
        if @me.is_manager {
          "Everyone's leave, past and to come."
        } else {
          "Your leave, past and to come."
        }
      </p>
    </hgroup>
    if @me.is_manager {
      <button on.click={@is_recording = true}>"Record an absence"</button>
    }
    <a class="button primary" href="/ask"><Icon name={icons.tree_palm}/>"Ask for leave"</a>
  </header>
  if @me.is_manager { <EveryonesRequests/> } else { <RequestTable requests={@mine}/> }
  if @is_recording {
    <AbsenceDialog today={@me.today} on.close={@is_recording = false}/>
  }
}

view EveryonesRequests() {
  live requests = Server.desk.all_requests()

  if @requests.failure is some(error) {
    <p class="alert danger">{error.message}</p>
  } else {
    <RequestTable requests={@requests}/>
  }
}

view RequestTable(requests: List<Summary>?) {
  live columns = [
    data_table.column("person", "Person"),
    data_table.column("first", "Days"),
    data_table.column("workdays", "Working days"),
    data_table.column("stage", "Status", options: Stage.all.map(stage => FilterOption {
      value: stage.name,
      label: stage_look(stage).0,
    })),
    data_table.column("made_at", "Made"),
  ]
  live table = data_table.table(requests, request => request.id, @columns, default_sort: "-first")

  <data_table.DataTable
    table={@table}
    label="Leave requests"
    empty="No leave has been asked for yet."
  >
    view cell(request, field) {
      match field {
        "person" => <PersonName name={request.person}/>
        "first" => <a class="row-link" href="/requests/{request.id}">
          {dates.period(request.first, request.last)}
        </a>
        "workdays" => <span class="workdays">"{request.workdays}"</span>
        "stage" => <StageBadge stage={request.stage}/>
        else => <RelativeTime at={request.made_at} is_past={true} class="muted"/>
      }
    }
  </data_table.DataTable>
}
