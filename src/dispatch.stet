// Giving a driver a round: finds the tanks that they could serve, and saves the planner's answer.
import error
import server/saved_state { Tx }
import ./access
import ./amounts { Load }
import ./calendar
import ./planner { Outlook }
import ./state { FillingPoint, max_daily_rounds, Round, State }
import ./stop { Plan, Stop }
import ./tank { Tank }

// Returns the new round's id. With no `wanted` load, the truck can be filled.
pub fn start_round(edit state: State, edit tx: Tx, filling_point: Str, wanted: Load?) -> Text {
  (truck_id, truck) = access.truck_to_drive(state, tx)
  load = wanted else truck.capacity
  error.check(load <= truck.capacity, "That's more than the truck holds.", code: "bad_load")
  point = open_point(state, filling_point)
  check_free(state, tx, truck_id)

  (tank_ids, outlooks) = tanks_served(state, point, tx.now)
  drops = planner.plan(truck.size, load, outlooks)
  if drops.is_empty() {
    fail error.conflict("No tank that you can reach from here needs water.", code: "no_work")
  }

  (round, driver, at) = (tx.new_id(), tx.user_id, tx.now)
  var stops = List<Text>()
  for drop in drops {
    id = tx.new_id()
    tank = tank_ids[drop.tank]
    Tank { neighborhood, kind, .. } = state.tank(tank)
    plan = Plan {
      round,
      driver,
      truck: truck_id,
      tank,
      neighborhood,
      kind,
      liters: drop.liters,
      at,
    }

    state.stops.insert(id, Stop(plan))
    stops.push(id)
  }

  state.rounds.insert(round, Round { driver, truck: truck_id, filling_point, load, at, stops })
  round
}

fn open_point(state: State, id: Str) -> FillingPoint {
  point = state.filling_points.get(id)
    else fail error.bad_request("There's no such filling point.", code: "no_filling_point")
  if not point.is_open {
    fail error.conflict("That filling point is closed.", code: "closed")
  }

  point
}

// A truck that has changed hands is still busy with its last driver's round.
fn check_free(state: State, tx: Tx, truck: Str) {
  if state.stops.count_by(it => it.busy_driver, tx.user_id) > 0
      or state.stops.count_by(it => it.busy_truck, truck) > 0 {
    fail error.conflict("The last round still has stops to make.", code: "round_open")
  }

  if state.rounds.count_by(it => it.driver_and_day, (tx.user_id, calendar.day_of(tx.now)))
      >= max_daily_rounds {
    fail error.conflict("You've had too many rounds today.", code: "too_many")
  }
}

// Returns the ids of the tanks in service that this filling point serves, and their outlooks.
fn tanks_served(state: State, point: FillingPoint, now: Moment) -> (List<Text>, List<Outlook>) {
  var ids = List<Text>(), outlooks = List<Outlook>()
  for neighborhood in point.neighborhoods {
    for row in state.tanks.all_with_key(it => it.neighborhood, neighborhood) {
      (id, tank) = (row.key(), row.value())
      if not tank.in_service { continue }
      outlooks.push(tank.outlook(state.on_the_way(id), now))
      ids.push(id)
    }
  }

  (ids, outlooks)
}
