// The refusals that are shared by all that the control room adds and names.
import error
import server/saved_state { Tx }
import server/store { Indexes }
import ./names { Name }
import ./state { Contractor, FillingPoint, Neighborhood, Rows, Truck }
import ./tank { Tank }

// A row whose table has a limit, and a unique index of names.
pub trait Named: Copy + Owned {
  const limit: Int
  const too_many: Literal
  const taken: Literal
  given_name(self) -> Name
}

Neighborhood is Named {
  limit = 1_000
  too_many = "There are too many neighborhoods."
  taken = "Another neighborhood has that name."
  fn given_name(self) -> Name { @name }
}

FillingPoint is Named {
  limit = 200
  too_many = "There are too many filling points."
  taken = "Another filling point has that name."
  fn given_name(self) -> Name { @name }
}

Tank is Named {
  limit = 10_000
  too_many = "There are too many tanks."
  taken = "Another tank in the neighborhood has that name."
  fn given_name(self) -> Name { @name }
}

Truck is Named {
  limit = 2_000
  too_many = "There are too many trucks."
  taken = "Another truck has that name."
  fn given_name(self) -> Name { @name }
}

Contractor is Named {
  limit = 2_000
  too_many = "There are too many contractors."
  taken = "Another contractor has that name."
  fn given_name(self) -> Name { @name }
}

// Returns the id for a new row, unless its table is full.
pub fn new_id<Row: Named, By: Indexes<Text, Row>>(rows: Rows<Row, By>, edit tx: Tx) -> Text {
  if rows.size() >= Row.limit { fail error.conflict("{Row.too_many}", code: "too_many") }

  // Ids never repeat, but a proof doesn't know that. Without this line, adding a row might replace
  // another, and so change a tank's `reported_at` or a contractor's rate against the rules.
  id = tx.new_id()
  if rows.has(id) { panic("a new id is never in use") }
  id
}

// Makes the refusals for a row that's about to be saved under this id. In order, they're for a new
// name that can't be read, whatever `check_fields` finds, and a name that another row has.
pub fn check<Row: Named, By: Indexes<Text, Row>>(
  rows: Rows<Row, By>,
  id: Str,
  row: Row,
  check_fields: fn() fails error.Error = no_other_checks,
) {
  names.check_new(row.given_name(), rows.get(id).map(stored => stored.given_name()))
  check_fields()
  if rows.has_conflict(id, row) { fail error.conflict("{Row.taken}", code: "taken") }
}

pub fn no_other_checks() {}
