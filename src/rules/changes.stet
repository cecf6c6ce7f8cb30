// Comparing a table before and after a change.
import server/store { Indexes, InMemory, SavedKey, Table }

// Whether no row was added, edited or removed. `all_changes` tests only such rows, so a test that
// every row fails is passed only if there are none.
pub fn is_unchanged<Key: SavedKey, Row: Copy + Owned + Equal, By: Indexes<Key, Row>>(
  before: Table<Key, Row, InMemory, By>,
  after: Table<Key, Row, InMemory, By>,
) -> Bool {
  after.all_changes(before, (_, _, _) => false)
}
