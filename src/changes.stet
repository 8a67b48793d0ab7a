// How a table differs from what it was earlier in the same change. rules.stet doesn't use this,
// since its checks are kept apart from the code that they check.
import server/store { Indexes, InMemory, SavedKey, Table }

// The key of each row that was added, edited or removed, with the row as it was and as it is now.
pub fn between<K: SavedKey, V: Copy + Owned + Equal, By: Indexes<K, V>>(
  before: Table<K, V, InMemory, By>,
  after: Table<K, V, InMemory, By>,
) -> List<(K, V?, V?)> {
  var found = List<(K, V?, V?)>()
  _ = after.all_changes(before, (key, was, now) => {
    found.push((key, was, now))
    true
  })

  found
}
