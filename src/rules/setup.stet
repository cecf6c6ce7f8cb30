// The rules about what the control room sets up, and the names that it gives.
import server/saved_state { Tx }
import /src/names { is_readable }
import /src/state { control_role, State }
import /src/tank { Tank }
import ./changes { is_unchanged }

pub fn only_control_sets_up(before: State, after: State, tx: Tx) -> Bool {
  // A new table won't compile until it's listed here.
  State {
    neighborhoods,
    filling_points,
    tanks,
    stewards,
    trucks,
    contractors,
    rounds: _,
    stops: _,
    statements: _,
    lines: _,
    unbilled: _,
    backdated: _,
  } = after

  same_setup = is_unchanged(before.neighborhoods, neighborhoods)
    and is_unchanged(before.filling_points, filling_points)
    and is_unchanged(before.trucks, trucks)
    and is_unchanged(before.contractors, contractors)
    and is_unchanged(before.stewards, stewards)
    and tanks.all_changes(before.tanks, (_, was, now) => {
      was is some(a) and now is some(b) and has_same_setup(a, b)
    })

  tx.role >= control_role or same_setup
}

// Whether two tanks differ only in their estimates. The reserves are compared first, since one
// tank's may not fit in the other's capacity.
fn has_same_setup(a: Tank, b: Tank) -> Bool {
  a.reserve == b.reserve and Tank { ..a, gauge: b.gauge } == b
}

// This isn't proved, since a capacity is replayed from a tank's events, and a proof would start
// from any events at all.
pub fn only_control_sets_capacity(before: State, after: State, tx: Tx) -> Bool {
  same_sizes = after.tanks.all_changes(before.tanks, (_, was, now) => {
    was?.gauge.estimate.capacity == now?.gauge.estimate.capacity
  })

  tx.role >= control_role or same_sizes
}

// A name that's left as it was isn't tested.
pub fn names_can_be_read(before: State, after: State) -> Bool {
  State { neighborhoods, filling_points, tanks, trucks, contractors, statements, .. } = after
  good_names = neighborhoods.all_new_values(before.neighborhoods, it => it.name, is_readable)
    and filling_points.all_new_values(before.filling_points, it => it.name, is_readable)
    and tanks.all_new_values(before.tanks, it => it.name, is_readable)
    and trucks.all_new_values(before.trucks, it => it.name, is_readable)
    and contractors.all_new_values(before.contractors, it => it.name, is_readable)

  good_references = statements.all_changes(before.statements, (_, was, now) => {
    some(:paid(_, reference)) = now?.status else return true
    was?.status == now?.status or is_readable(reference)
  })

  good_names and good_references
}
