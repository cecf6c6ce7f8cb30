// The rules about who may give each of a stop's three answers. None is ever rewritten.
import server/saved_state { Tx }
import /src/state { control_role, State }

pub fn steward_confirms_once(before: State, after: State, tx: Tx) -> Bool {
  after.stops.all_changes(before.stops, (_, was, now) => {
    was?.confirmation == now?.confirmation
      or (was?.confirmation is none
        and now is some(stop)
        and stop.confirmation?.person == tx.user_id
        and before.is_steward(tx.user_id, stop.plan.tank))
  })
}

pub fn driver_reports_once(before: State, after: State, tx: Tx) -> Bool {
  after.stops.all_changes(before.stops, (_, was, now) => {
    was?.delivery == now?.delivery or (was?.delivery is none and now?.plan.driver == tx.user_id)
  })
}

// This covers a ruling on a dispute, and one on a stop that its driver hasn't reported.
pub fn control_rules_once(before: State, after: State, tx: Tx) -> Bool {
  after.stops.all_changes(before.stops, (_, was, now) => {
    was?.ruling == now?.ruling
      or (was?.ruling is none and now?.ruling?.person == tx.user_id and tx.role >= control_role)
  })
}
