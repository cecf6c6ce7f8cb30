// The rules about changing a contractor's rate, and backdating it.
import server/saved_state { Tx }
import /src/state { control_role, State }
import ./changes { is_unchanged }

// A rule can't see the day that was asked for, so `billing.backdate` claims which stops it covers.
pub fn control_backdates_own_rate(before: State, after: State, tx: Tx) -> Bool {
  after.backdated.all_changes(before.backdated, (id, _, now) => {
    tx.role >= control_role
      and after.stops.get(id)?.plan.hire is some(hire)
      and after.contractors.get(hire.contractor) is some(contractor)
      and now == contractor.rate
  })
}

pub fn backdating_moves_no_water(before: State, after: State) -> Bool {
  same_rates = is_unchanged(before.backdated, after.backdated)
  same_water = is_unchanged(before.stops, after.stops)
    and is_unchanged(before.rounds, after.rounds)
    and is_unchanged(before.tanks, after.tanks)
  same_rates or same_water
}

pub fn not_set_by_own_driver(before: State, after: State, tx: Tx) -> Bool {
  sets_for_others = after.contractors.all_changes(before.contractors, (id, was, now) => {
    was is none or was?.rate == now?.rate or not before.has_driven_for(tx.user_id, id)
  })

  backdates_for_others = after.backdated.all_changes(before.backdated, (id, _, _) => {
    hire = after.stops.get(id)?.plan.hire else return true
    not before.has_driven_for(tx.user_id, hire.contractor)
  })

  sets_for_others and backdates_for_others
}
