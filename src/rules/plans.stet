// The rules about a round and its stops, as they're planned.
import server/saved_state { Tx }
import /src/roads
import /src/state { State }

pub fn never_change(before: State, after: State) -> Bool {
  same_rounds = after.rounds.all_old_rows(before.rounds, _ => false)  // None is edited or removed.
  same_plans = after.stops.all_changes(before.stops, (_, was, now) => {
    was is none or was?.plan == now?.plan
  })

  same_rounds and same_plans
}

// The planner is proved to keep within its load, and this checks the round that's saved.
pub fn fit_in_trucks(before: State, after: State) -> Bool {
  after.stops.all_new_values(
    before.stops,
    stop => stop.plan,
    plan => {
      after.rounds.get(plan.round) is some(round)
        and after.trucks.get(plan.truck) is some(truck)
        and after.stops.sum_by(it => it.planned, plan.round) <= round.load <= truck.capacity
    },
  )
}

// The planner is proved to keep within a tank's room, but that doesn't cover what it's told of the
// water on its way.
pub fn fit_in_tanks(before: State, after: State, tx: Tx) -> Bool {
  after.stops.all_new_values(
    before.stops,
    stop => stop.plan,
    plan => {
      after.tanks.get(plan.tank)?.gauge.estimate is some(tank)
        and after.stops.sum_by(it => it.on_the_way, plan.tank)
          <= tank.capacity - tank.level_at(tx.now)
    },
  )
}

pub fn keep_to_usable_roads(before: State, after: State) -> Bool {
  after.stops.all_new_values(
    before.stops,
    stop => stop.plan,
    plan => {
      after.tanks.get(plan.tank) is some(tank)
        and after.trucks.get(plan.truck) is some(truck)
        and roads.can_use(truck.size, tank.road)
    },
  )
}

pub fn take_contractor_and_rate(before: State, after: State) -> Bool {
  after.stops.all_new_values(
    before.stops,
    stop => stop.plan,
    plan => {
      after.trucks.get(plan.truck) is some(truck)
        and plan.hire?.contractor == truck.contractor
        and if plan.hire is some(hire) {
          after.contractors.get(hire.contractor)?.rate == hire.rate
        } else {
          true
        }
    },
  )
}
