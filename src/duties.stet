// The duties that have to be filled on every working day, and who can do each.
import server/backend { User }
import ./state { State }

pub data ListedDuty { key id: Text, name: Text, holder: Text }

export query list(_user: User, db: State) -> List<ListedDuty> {
  db.duties.all().map(row => ListedDuty {
    id: row.key(),
    name: row.value().name,
    holder: db.name_of(row.value().holder_id),
  })
}
