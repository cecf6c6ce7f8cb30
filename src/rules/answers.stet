// The rules about who may give each of a stop's three answers. None is ever rewritten.
import server/saved_state { Tx }
import /src/state { control_role, State }

pub fn steward_confirms_once(before: State, after: State, edit tx: Tx) {
  by_steward = after.stops.all_changes(before.stops, (_, was, now) => {
    was?.confirmation == now?.confirmation
      or (was?.confirmation is none
        and now is some(stop)
        and stop.confirmation?.person == tx.user_id
        and before.is_steward(tx.user_id, stop.plan.tank))
  })

  kept = tx.keeps_rule("a stop is confirmed once, by its tank's steward", by_steward)
  proved require kept
}

pub fn driver_reports_once(before: State, after: State, edit tx: Tx) {
  by_driver = after.stops.all_changes(before.stops, (_, was, now) => {
    was?.delivery == now?.delivery or (was?.delivery is none and now?.plan.driver == tx.user_id)
  })

  kept = tx.keeps_rule("a stop is reported once, by its driver", by_driver)
  proved require kept
}

// This covers a ruling on a dispute, and one on a stop that its driver hasn't reported.
pub fn control_rules_once(before: State, after: State, edit tx: Tx) {
  by_control = after.stops.all_changes(before.stops, (_, was, now) => {
    was?.ruling == now?.ruling
      or (was?.ruling is none and now?.ruling?.person == tx.user_id and tx.role >= control_role)
  })

  kept = tx.keeps_rule("a stop is ruled on once, by the control room", by_control)
  proved require kept
}
