// The rules about a round and its stops, as they're planned.
import server/saved_state { Tx }
import /src/roads
import /src/state { State }

pub fn never_change(before: State, after: State, edit tx: Tx) {
  same_rounds = after.rounds.all_old_rows(before.rounds, _ => false)  // None is edited or removed.
  same_plans = after.stops.all_changes(before.stops, (_, was, now) => {
    was is none or was?.plan == now?.plan
  })

  kept = tx.keeps_rule("a plan is never changed", same_rounds and same_plans)
  proved require kept
}

// The planner is proved to keep within its load, and this checks the round that's saved.
pub fn fit_in_trucks(before: State, after: State, edit tx: Tx) {
  within_load = after.stops.all_new_values(
    before.stops,
    stop => stop.plan,
    plan => {
      after.rounds.get(plan.round) is some(round)
        and after.trucks.get(plan.truck) is some(truck)
        and after.stops.sum_by(it => it.planned, plan.round) <= round.load <= truck.capacity
    },
  )
  tx.guard_rule("a round's drops fit in its truck", within_load)
}

// The planner is proved to keep within a tank's room, but that doesn't cover what it's told of the
// water on its way.
pub fn fit_in_tanks(before: State, after: State, edit tx: Tx) {
  within_room = after.stops.all_new_values(
    before.stops,
    stop => stop.plan,
    plan => {
      after.tanks.get(plan.tank)?.gauge.estimate is some(tank)
        and after.stops.sum_by(it => it.on_the_way, plan.tank)
          <= tank.capacity - tank.level_at(tx.now)
    },
  )
  tx.guard_rule("a drop fits in its tank, with all that's on its way", within_room)
}

pub fn keep_to_usable_roads(before: State, after: State, edit tx: Tx) {
  within_reach = after.stops.all_new_values(
    before.stops,
    stop => stop.plan,
    plan => {
      after.tanks.get(plan.tank) is some(tank)
        and after.trucks.get(plan.truck) is some(truck)
        and roads.can_use(truck.size, tank.road)
    },
  )
  kept = tx.keeps_rule("a truck is only sent where it can go", within_reach)
  proved require kept
}

pub fn take_contractor_and_rate(before: State, after: State, edit tx: Tx) {
  on_its_terms = after.stops.all_new_values(
    before.stops,
    stop => stop.plan,
    plan => {
      after.trucks.get(plan.truck) is some(truck)
        and plan.hire?.contractor == truck.contractor
        and if plan.hire is some(hire) {
          after.contractors.get(hire.contractor)?.rate == hire.rate
        } else {
          true
        }
    },
  )
  kept = tx.keeps_rule("a stop is planned with its truck's contractor and rate", on_its_terms)
  proved require kept
}
